// The pieces that show a released move, on whichever screen.
import avatar { Avatar }
import icons { Icon }
import locale
import widgets/toasts
import ../../src/groups { ShownStep }
import ../../src/moves { ShownMove }
import ../../src/progress
import ./group_card { shape_title }
import ./request_parts { Route }

pub fn summary(move: ShownMove) -> Text {
  "{shape_title(move.shape, move.people.size)} on {locale.date(move.day, :full)}, released by {move.released_by}."
}

// `extra` draws whatever ends the row of the step at a position.
pub view StepList(steps: [ShownStep], done: Int? = none, extra: view(Int)) {
  <ol class="steps">
    for position, step in steps key position {
      is_done = position < (done else 0)
      <li class.done={is_done} aria-current={if done == position { "step" }}>
        <span class="step-number">"{position + 1}"</span>
        <span class="person">
          <Avatar name={step.person.name} class="wide-only"/>
          <span class="name">{step.person.name}</span>
        </span>
        <Route from={step.from} to={step.to}/>
        if steps[position + 1..].any(later => later.person == step.person) {
          <span class="badge stopover">"Temporary"</span>
        }
        <span class="row end">
          extra(position)
          if is_done {
            <span class="person success"><Icon name={icons.check}/>"Done"</span>
          }
        </span>
      </li>
    }
  </ol>
}

pub view Checklist(move: ShownMove) {
  fn tick(position: Int) {
    is_last = position == move.steps.size - 1
    await Server.progress.tick(move.number, position)
    if is_last {
      toasts.show("Move {move.number} has finished.", kind: :success)
    }
  }

  <StepList steps={move.steps} done={move.done}>
    view extra(position) {
      if position == move.done and move.may_tick {
        <button
          class="primary small"
          aria-label="Mark step {position + 1} done"
          on.click={await tick(position)}
        >
          "Mark done"
        </button>
      } else if position == move.done {
        <span class="badge primary">"Next"</span>
      } else if position == move.done - 1 and move.may_untick {
        <button
          class="ghost small"
          aria-label="Undo step {position + 1}"
          on.click={await Server.progress.untick(move.number, position)}
        >
          "Undo"
        </button>
      }
    }
  </StepList>
}
