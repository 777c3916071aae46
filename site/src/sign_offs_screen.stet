// A manager's list of requests to approve or refuse.
import avatar { Avatar }
import calls
import locale
import widgets/relative_time { RelativeTime }
import ../../src/declines
import ../../src/sign_offs { ManagedRequest }
import ./layout { Shell }
import ./offer_parts { Declined }
import ./request_parts { AnswerDialog, Notes, Route, SignOff }
import ./subjects { choosing, request_key }

view SignOffsScreen() at "/sign-offs" in Shell {
  live everything = await Server.sign_offs.list()
  live declined = await Server.declines.of_reports()
  live waiting = @everything.filter(it => it.asked.request.stage is :pending)
  live decided = @everything.filter(it => it.asked.request.stage is not :pending)

  <title>"Sign-offs"</title>
  <header>
    <hgroup>
      <h1>"Sign-offs"</h1>
      <p>
        "Requests from the people you manage. You can change your mind until a move is released."
      </p>
    </hgroup>
  </header>
  <div class="stack waiting">
    if @waiting.is_empty() { <p class="empty">"Nobody is waiting for you."</p> }
    for managed in @waiting key managed.asked.request.person.id {
      <RequestCard managed={managed}/>
    }
  </div>
  if not @decided.is_empty() {
    <section class="decided">
      <h2>"Decided"</h2>
      for managed in @decided key managed.asked.request.person.id {
        <RequestCard managed={managed}/>
      }
    </section>
  }
  if not @declined.is_empty() {
    <section class="declines">
      <h2>"Declined offers"</h2>
      for decline in @declined key decline.person.id {
        <Declined who={decline.person.name} decline={decline}/>
      }
    </section>
  }
}

fn list_dependents(managed: ManagedRequest) -> Text {
  var names = copy managed.dependents
  if managed.has_more_dependents { names.push("everyone behind them") }
  locale.list(names)
}

view RequestCard(managed: ManagedRequest) {
  live request = managed.asked.request
  live name = @request.person.name
  live decision = calls.deciding_on(@request)
  live refusing = choosing([@request], request_key)

  <article class="card stack">
    <div class="row">
      <span class="person asker">
        <Avatar name={@name}/>
        <span>
          <span class="name">{@name}</span>
          <small class="muted">
            "Asked " <RelativeTime at={@request.asked_at} is_past={true}/>
          </small>
        </span>
      </span>
      <Route from={@request.from} to={@request.to}/>
      <div class="row end">
        if @request.stage is not :pending { <SignOff request={@request}/> }
        if @request.stage is :released { <span class="badge primary">"Released"</span> }
        if @request.stage is :pending | :approved {
          <button aria-label="Refuse {@name}" on.click={@refusing.open(@request)}>"Refuse"</button>
        }
        if @request.stage is :pending | :refused and not managed.has_offer {
          <button
            class.primary={@request.stage is :pending}
            aria-label="Approve {@name}"
            on.click={await Server.sign_offs.approve(@decision.seen)}
          >
            "Approve"
          </button>
        }
      </div>
    </div>
    <Notes asked={managed.asked}/>
    if managed.has_offer {
      <p class="muted impact">"This can't be changed until {@name} has answered an offer."</p>
    } else if not managed.dependents.is_empty() {
      if @request.stage is :pending | :approved {
        <p class="muted impact">"Refusing would strand {list_dependents(managed)}."</p>
      } else if @request.stage is :refused | :canceled {
        <p class="danger impact">"This strands {list_dependents(managed)}."</p>
      }
    }
    if @refusing.chosen is not none {
      <AnswerDialog
        question="Refuse {@name}'s move to {@request.to.name}?"
        accept="Refuse the move"
        on.answer={await Server.sign_offs.refuse(@decision.seen, value)}
        on.close={@refusing.close()}
      />
    }
  </article>
}
