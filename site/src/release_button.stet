// Shows a planner a group's steps, and releases it for the day that they choose.
import calls
import locale
import router
import widgets/dialog
import ../../src/groups { Group }
import ../../src/moves
import ./layout { Field }
import ./move_parts { StepList }
import ./subjects { choosing, group_key }

pub view ReleaseButton(group: Group) {
  live decision = calls.deciding_on(group)
  live names = locale.list(group.members.map(member => member.person.name))
  live releasing = choosing([group], group_key)

  <button class="primary" aria-label="Release {@names}" on.click={@releasing.open(group)}>
    "Release"
  </button>
  if @releasing.chosen is not none {
    <dialog.Dialog aria-label="Release this group?" class="roomy" on.close={@releasing.close()}>
      <h2>"Release this group?"</h2>
      <form
        on.submit={
          number = await Server.moves.release(@decision.seen, form)
          router.push("/moves/{number}")
        }
      >
        <p class="muted">"Everyone gets these steps, and nobody can then withdraw or refuse."</p>
        <StepList steps={group.steps}/>
        <DayField/>
        <footer>
          <button type="button" on.click={@releasing.close()}>"Not yet"</button>
          <button class="primary">"Release {group.steps.size.with_noun("step", "steps")}"</button>
        </footer>
      </form>
    </dialog.Dialog>
  }
}

view DayField() {
  var today = locale.local_date(Clock.now())

  <Field label="Moving day" name="day" type="date" value={@today} required/>
}
