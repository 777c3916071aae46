// The part of a desk's drawer where a person asks for it.
import calls
import locale
import router
import ../../src/groups { Outlook }
import ../../src/requests { Prospect }
import ./group_card { shape_title }

fn forecast(outlook: Outlook) -> Text {
  var sentences = List<Text>()
  if not outlook.others.is_empty() {
    group = shape_title(outlook.shape, outlook.others.size + 1).lower_ascii()
    sentences.push("This would make a {group} with {locale.list(outlook.others)}.")
  }

  if outlook.blocker is some(name) { sentences.push("You could only move once {name} does.") }
  if sentences.is_empty() {
    "You wouldn't have to wait for anyone to move."
  } else {
    sentences.join(" ")
  }
}

pub view AskForm(desk_id: Text, label: Str, prospect: Prospect) {
  live decision = calls.deciding_on(prospect.replacing)

  if prospect.obstacle is some(why) {
    <p class="alert">{why}</p>
    return
  }

  <form
    on.submit={
      await Server.requests.ask(desk_id, @decision.seen, form)
      router.push("/")
    }
  >
    if prospect.outlook is some(outlook) { <p class="alert primary">{forecast(outlook)}</p> }
    if prospect.replacing is some(earlier) and earlier.stage is :pending | :approved {
      <p class="alert warning">
        "This replaces your request for {earlier.to.name}, and needs a sign-off of its own."
      </p>
    }
    <label>
      "Why this desk?"
      <textarea name="reason" aria-label="Why this desk?" rows="2"></textarea>
      <small>"Optional. Only you, your manager and the planners can read it."</small>
    </label>
    <button class="primary">"Ask for {label}"</button>
  </form>
}
