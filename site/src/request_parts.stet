// The pieces that show a request, on whichever screen.
import icons { Icon }
import widgets/dialog
import ../../share/words { Note }
import ../../src/floor { Named }
import ../../src/requests { RequestWithNotes, ShownRequest }

pub view Route(from: Named?, to: Named, ...span) {
  <span class="route" ...>
    <span class="desk-tag">{from?.name else "No desk"}</span>
    <Icon name={icons.arrow_right}/>
    <span class="sr-only">" to "</span>
    <span class="desk-tag target">{to.name}</span>
  </span>
}

pub view SignOff(request: ShownRequest) {
  match (request.stage, request.decider) {
    (:offered, _) => <span class="status sign-off primary">"Offered, no answer yet"</span>
    (_, none) => <span class="status sign-off warning">"Needs a manager"</span>
    (:pending, some(name)) => <span class="status sign-off warning">"Waiting for {name}"</span>
    (:approved | :released, some(name)) => <span class="status sign-off success">
      "Approved by {name}"
    </span>
    (:refused, some(name)) => <span class="status sign-off danger">"Refused by {name}"</span>
    (:canceled, some(name)) => <span class="status sign-off danger">"Canceled by {name}"</span>
  }
}

pub view Notes(asked: RequestWithNotes) {
  if not asked.reason.is_empty() {
    <p class="note"><small>"Reason "</small>{asked.reason}</p>
  }
  if not asked.answer.is_empty() {
    <p class="note"><small>"Answer "</small>{asked.answer}</p>
  }
}

// Asks whoever is turning a request down to say why.
pub view AnswerDialog(question: Str, accept: Str, on.answer: Note, on.close, children: view()) {
  fn send(answer: Note) {
    await on.answer(answer)
    await on.close()
  }

  <dialog.Dialog aria-label={question} on.close={on.close()}>
    <h2>{question}</h2>
    <form on.submit={await send(form)}>
      children()
      <label>
        "Tell them why"
        <textarea name="answer" aria-label="Tell them why" rows="2" autofocus></textarea>
        <small>"Optional. Only they, their manager and the planners can read it."</small>
      </label>
      <footer>
        <button type="button" on.click={on.close()}>"Go back"</button>
        <button class="danger">{accept}</button>
      </footer>
    </form>
  </dialog.Dialog>
}
