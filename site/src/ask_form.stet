// The part of a desk's drawer where a person asks for it.
import calls
import router
import ../../src/requests { Prospect }

pub view AskForm(desk_id: Text, label: Str, prospect: Prospect) {
  live decision = calls.deciding_on(prospect.replacing)

  if prospect.obstacle is some(why) {
    <p class="alert">{why}</p>
    return
  }

  <form
    on.submit={
      await Server.requests.ask(desk_id, @decision.seen, form)
      router.push("/")
    }
  >
    if prospect.replacing is some(earlier) and earlier.stage is :pending | :approved {
      <p class="alert warning">
        "This replaces your request for {earlier.to.name}, and needs a sign-off of its own."
      </p>
    }
    <label>
      "Why this desk?"
      <textarea name="reason" aria-label="Why this desk?" rows="2"></textarea>
      <small>"Optional. Only you, your manager and the planners can read it."</small>
    </label>
    <button class="primary">"Ask for {label}"</button>
  </form>
}
