// Where a planner pastes a whole layout, looks at the offers that it would make, and saves them.
import browser
import calls { Seen }
import fields
import icons { Icon }
import router
import extra/data_table { DataTable }
import widgets/toasts
import ../../src/account
import ../../src/layouts { Placement, Preview }
import ./layout { Shell }

const example = """
  Name,Desk
  Ada Okafor,N-03
  Ben Ito,N-01
  """

view LayoutScreen() at "/offers/layout" in Shell {
  live me = await Server.account.me()

  <title>"Offer a whole layout"</title>
  <header>
    <hgroup>
      <h1>"Offer a whole layout"</h1>
      <p>"Paste who should sit where, under the headings Name and Desk."</p>
    </hgroup>
    if @me.is_planner {
      <button on.click={Files.download(File([await Server.layouts.download()], "seating.csv"))}>
        <Icon name={icons.download}/>"Download today's seating"
      </button>
    }
  </header>
  if @me.is_planner { <LayoutForm/> } else { <p class="empty">"Only a planner can do this."</p> }
}

data Previewed { pasted: Text, found: Preview }

// The preview doesn't follow other people's changes, so what's saved is what the planner read.
view LayoutForm() {
  var pasted = ""
  var previewed: Previewed? = none

  fn preview(text: Text) {
    @previewed = Previewed { pasted: text, found: await Server.layouts.preview(text) }
  }

  fn save(text: Text, placements: List<Placement>) {
    // allow(unchecked-edit): no refresh changes these, since the preview is kept in a var.
    await Server.layouts.save(text, Seen.of(placements))
    toasts.show("Made {placements.size.with_noun("offer", "offers")}.", kind: :success)
    router.push("/offers")
  }

  <form on.submit={await preview(@pasted)}>
    <label>
      "Rows"
      <textarea
        class="pasted short"
        aria-label="Rows"
        placeholder={example}
        required
        value={edit @pasted}
      ></textarea>
      <small>
        "A row is skipped if its person already sits at that desk, has asked for it or has been offered it."
      </small>
    </label>
    <footer><button>"Preview"</button></footer>
  </form>
  if @previewed is some(latest) and latest.pasted == @pasted {
    if latest.found.mistakes.is_empty() {
      <Outcome found={latest.found} on.save={await save(latest.pasted, latest.found.placements)}/>
    } else {
      <div class="alert danger" role="alert">
        <p>"No offers can be made until these are put right."</p>
        <ul class="mistakes">
          for i, mistake in latest.found.mistakes key i {
            <li>"Line {mistake.line}: {mistake.message}"</li>
          }
        </ul>
      </div>
    }
  }
}

data PlacementRow { id: Text, name: Text, desk: Text }

PlacementRow is fields.Fields

view Outcome(found: Preview, on.save) {
  live count = found.placements.size.with_noun("offer", "offers")
  live rows = found.placements.map(it => PlacementRow {
    id: it.person.id,
    name: it.person.name,
    desk: it.desk.name,
  })

  live columns = [data_table.column("name", "Name"), data_table.column("desk", "Offered")]
  live table = data_table.table(@rows, row => row.id, @columns)

  <section class="outcome stack">
    <h2 role="status">
      "This would make {@count}, and skip {found.skipped.with_noun("row", "rows")}."
    </h2>
    if not found.staying.is_empty() {
      <div class="alert warning">
        <p>"You can still save this, but these desks stay taken for now."</p>
        <ul class="staying">
          for it in found.staying key it.person.id {
            <li>"{it.person.name} sits at {it.desk.name}, and has nowhere to go."</li>
          }
        </ul>
      </div>
    }
    if not found.placements.is_empty() {
      <DataTable table={@table} label="Offers to make"/>
      <form on.submit={await on.save()}>
        <footer><button class="primary">"Make {@count}"</button></footer>
      </form>
    }
  </section>
}
