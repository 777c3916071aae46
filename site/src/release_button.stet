// Shows a planner a group's steps, and releases it for the day that they choose.
import calls
import locale
import router
import widgets/dialog
import ../../src/groups { Group }
import ../../src/moves
import ./layout { Field }
import ./move_parts { StepList }

pub view ReleaseButton(group: Group) {
  live decision = calls.deciding_on(group)
  live names = locale.list(group.members.map(member => member.person.name))
  var is_open = false

  <button class="primary" aria-label="Release {@names}" on.click={@is_open = true}>
    "Release"
  </button>
  if @is_open {
    <dialog.Dialog aria-label="Release this group?" class="roomy" on.close={@is_open = false}>
      <h2>"Release this group?"</h2>
      <form
        on.submit={
          number = await Server.moves.release(@decision.seen, form)
          router.push("/moves/{number}")
        }
      >
        <p class="muted">"Everyone gets these steps, and nobody can then withdraw or refuse."</p>
        <StepList steps={group.steps}/>
        <DayField/>
        <footer>
          <button type="button" on.click={@is_open = false}>"Not yet"</button>
          <button class="primary">"Release {group.steps.size.with_noun("step", "steps")}"</button>
        </footer>
      </form>
    </dialog.Dialog>
  }
}

view DayField() {
  var today = locale.local_date(Clock.now())

  <Field label="Moving day" name="day" type="date" value={@today} required/>
}
