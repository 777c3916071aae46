// The pieces that show a request, on whichever screen.
import icons { Icon }
import ../../src/floor { Named }
import ../../src/requests { RequestWithNotes, ShownRequest }

pub view Route(from: Named?, to: Named, ...span) {
  <span class="route" ...>
    <span class="desk-tag">{from?.name else "No desk"}</span>
    <Icon name={icons.arrow_right}/>
    <span class="sr-only">" to "</span>
    <span class="desk-tag target">{to.name}</span>
  </span>
}

pub view SignOff(request: ShownRequest) {
  match (request.stage, request.decider) {
    (_, none) => <span class="status sign-off warning">"Needs a manager"</span>
    (:pending, some(name)) => <span class="status sign-off warning">"Waiting for {name}"</span>
    (:approved, some(name)) => <span class="status sign-off success">"Approved by {name}"</span>
    (:refused, some(name)) => <span class="status sign-off danger">"Refused by {name}"</span>
    (:canceled, some(name)) => <span class="status sign-off danger">"Canceled by {name}"</span>
  }
}

pub view Notes(asked: RequestWithNotes) {
  if not asked.reason.is_empty() {
    <p class="note"><small>"Reason "</small>{asked.reason}</p>
  }
  if not asked.answer.is_empty() {
    <p class="note"><small>"Answer "</small>{asked.answer}</p>
  }
}
