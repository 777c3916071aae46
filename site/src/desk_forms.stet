// The planners' forms for listing desks and who sits at them.
import calls
import editing { Draft }
import router
import text_search
import widgets/combobox
import widgets/dialog
import ../../src/desks { DeskDetails }
import ../../src/floor { ShownDesk }
import ../../src/people
import ./layout { Field }
import ./person_forms { as_option, matching }

pub view AddDesksDialog(areas: [Text], on.close) {
  <dialog.Dialog aria-label="New desks" on.close={on.close()}>
    <h2>"New desks"</h2>
    // allow(unchecked-edit): this only adds desks, and the areas are just suggestions.
    <form
      on.submit={
        await Server.desks.add(form)
        await on.close()
      }
    >
      <AreaField areas={areas}/>
      <div class="pair">
        <Field label="First label" name="label" placeholder="N-01" required/>
        <Field label="How many" name="count" type="number" value="1" required/>
      </div>
      <label><input name="is_temporary" type="checkbox"/>"Keep empty, as temporary desks"</label>
      <footer>
        <button type="button" on.click={on.close()}>"Cancel"</button>
        <button class="primary">"Add"</button>
      </footer>
    </form>
  </dialog.Dialog>
}

view AreaField(areas: [Text]) {
  var typed = ""

  <label>
    "Area"
    <combobox.Combobox
      name="area"
      aria-label="Area"
      placeholder="North wing"
      required
      text={@typed}
      options={areas.filter(area => text_search.contains(area, @typed))}
      on.input={@typed = value}
      on.pick={@typed = value}
    >
      view row(area) { {area} }
    </combobox.Combobox>
  </label>
}

pub view SeatingForm(desk: ShownDesk) {
  live everyone = Server.people.list()
  live decision = calls.deciding_on(desk)
  var typed = ""

  fn clear() {
    detail = "Someone else can then be sent there, so be sure that it really is."
    if await dialog.confirm("Is {desk.label} empty?", detail, accept: "It's empty") {
      await Server.desks.clear(@decision.seen)
    }
  }

  if desk.occupant is not none {
    <div>
      <button on.click={await clear()}>"Mark as empty"</button>
    </div>
  } else if not desk.is_temporary {
    // allow(unchecked-edit): the server refuses this unless the desk is still empty.
    <form class="inline-form" on.submit={await Server.desks.seat(desk.id, form)}>
      <label>
        "Who sits here now?"
        <combobox.SearchableSelect
          name="person_id"
          aria-label="Who sits here now?"
          required
          options={@everyone.map(listed => matching(listed.map(as_option), @typed))}
          on.search={@typed = value}
        />
      </label>
      <button>"Seat"</button>
    </form>
  }
}

pub view DeskEditor(desk: ShownDesk) {
  var draft =
    Draft.of(DeskDetails { label: desk.label, area: desk.area, is_temporary: desk.is_temporary })
  live decision = calls.deciding_on(desk)

  fn remove() {
    if await dialog.confirm("Remove {desk.label}?", accept: "Remove", is_destructive: true) {
      await Server.desks.remove(@decision.seen)
      router.return_to("/floor")
    }
  }

  <form
    edits={edit @draft}
    key={desk.id}
    on.submit={
      await Server.desks.update(desk.id, form)
      router.return_to("/floor")
    }
  >
    <div class="pair">
      <Field label="Label" value={edit @draft.label} required/>
      <Field label="Area" value={edit @draft.area} required/>
    </div>
    <label>
      <input type="checkbox" checked={edit @draft.is_temporary}/>"Keep empty, as a temporary desk"
    </label>
    <footer>
      <button type="button" class="ghost danger" on.click={await remove()}>
        "Remove this desk"
      </button>
      <button>"Save"</button>
    </footer>
  </form>
}
