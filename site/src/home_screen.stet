// The first screen, which is about a person's own move.
import calls
import widgets/dialog
import ../../src/account
import ../../src/declines
import ../../src/groups
import ../../src/moves { ShownMove }
import ../../src/requests { RequestWithNotes, ShownRequest }
import ./group_card { GroupCard }
import ./layout { Shell }
import ./move_parts { Checklist, summary }
import ./offer_parts { Declined, MyOffer }
import ./request_parts { Notes, Route, SignOff }

view HomeScreen() at "/" in Shell {
  live me = await Server.account.me()
  live place = await Server.requests.mine()
  live my_group = await Server.groups.mine()
  live my_move = await Server.moves.mine()
  live declined = await Server.declines.mine()

  <title>"My move"</title>
  <header>
    <hgroup>
      <h1>"My move"</h1>
      <p>
        if @place.desk is some(desk) {
          "You sit at {desk.name}. "
        } else {
          "You have no desk yet. "
        }
        if @place.manager is some(name) {
          "{name} signs off on your moves."
        } else {
          "An admin has yet to name your manager."
        }
      </p>
    </hgroup>
  </header>
  if @declined is some(decline) { <Declined who="You" decline={decline}/> }
  if @my_move is some(move) {
    <MyMove move={move} my_id={@me.id}/>
  } else if @place.offer is some(offer) {
    <MyOffer offer={offer}/>
    if @place.asked is some(asked) { <EarlierRequest asked={asked}/> }
  } else if @place.asked is some(asked) {
    <MyRequest asked={asked}/>
  } else if @me.is_planner and not @place.are_desks_listed {
    <GettingStarted/>
  } else {
    if @place.successor is some(request) { <DeskWanted request={request}/> }
    <HowItWorks/>
  }
  if @my_group is some(group) { <GroupCard group={group}/> }
}

view GettingStarted() {
  <div class="card stack">
    <h2>"Set up your office"</h2>
    <ol class="how">
      <li>
        <b>"List the desks"</b>"Say who sits at each, and keep one or two empty as temporary desks."
      </li>
      <li><b>"Name the managers"</b>"Each person's manager signs off on their move."</li>
      <li>
        <b>"Invite everyone"</b>"They ask for desks, and you release each group when it's ready."
      </li>
    </ol>
    <div class="row">
      <a class="button primary" href="/import">"Paste a seating list"</a>
      <a class="button" href="/floor">"Add desks by hand"</a>
    </div>
  </div>
}

view DeskWanted(request: ShownRequest) {
  verb = if request.stage is :offered { "been offered" } else { "asked for" }

  <div class="card row">
    <p>"{request.person.name} has {verb} your desk. It stays yours unless you choose to move."</p>
    if request.from is some(desk) {
      <a class="button end" href="/floor/{desk.id}">"Swap for {desk.name}"</a>
    }
  </div>
}

view HowItWorks() {
  <div class="card stack">
    <h2>"Want a different desk?"</h2>
    <ol class="how">
      <li><b>"Pick a desk"</b>"It can be empty, or belong to someone who may move too."</li>
      <li>
        <b>"Managers sign off"</b>"Yours does, and so do those of everyone in your chain or circle."
      </li>
      <li>
        <b>"Move on your turn"</b>
        "You get numbered steps, so your new desk is empty when you arrive."
      </li>
    </ol>
    <div><a class="button primary" href="/floor">"Choose a desk"</a></div>
  </div>
}

view MyRequest(asked: RequestWithNotes) {
  live request = asked.request
  live decision = calls.deciding_on(@request)

  fn withdraw() {
    detail =
      "Someone else can then ask for {@request.to.name}, and anyone who wants your desk is held up."
    if await dialog.confirm(
      "Withdraw your request?",
      detail,
      accept: "Withdraw it",
      is_destructive: true,
    ) {
      await Server.requests.withdraw(@decision.seen)
    }
  }

  <div class="card stack my-request">
    <div class="row">
      <Route from={@request.from} to={@request.to} class="large"/>
      <span class="end"><SignOff request={@request}/></span>
    </div>
    <Notes asked={asked}/>
    <div class="row">
      <a class="button" href="/floor">"Choose another desk"</a>
      if @request.stage is :pending | :approved {
        <button class="ghost" on.click={await withdraw()}>"Withdraw"</button>
      } else {
        <button class="ghost" on.click={await Server.requests.withdraw(@decision.seen)}>
          "Stay where I am"
        </button>
      }
    </div>
  </div>
}

// A request that was turned down stays as it is while there's an offer to answer.
view EarlierRequest(asked: RequestWithNotes) {
  <div class="card stack my-request">
    <div class="row">
      "Your earlier request"
      <Route from={asked.request.from} to={asked.request.to}/>
      <span class="end"><SignOff request={asked.request}/></span>
    </div>
    <Notes asked={asked}/>
  </div>
}

view MyMove(move: ShownMove, my_id: Str) {
  <div class="card stack">
    <hgroup>
      <h2><a href="/moves/{move.number}">"Move {move.number}"</a></h2><p>{summary(move)}</p>
    </hgroup>
    <p class="alert primary" role="status">{instruction(move, my_id)}</p>
    <Checklist move={move}/>
  </div>
}

fn instruction(move: ShownMove, my_id: Str) -> Text {
  remaining = move.steps[move.done..]
  steps_ahead = remaining.find_where(step => step.person.id == my_id)
    else return "You're at your new desk. The others are still moving."
  desk = remaining[steps_ahead].to.name
  if move.done + steps_ahead == 0 { return "You go first on moving day, and {desk} is empty." }
  if steps_ahead == 0 { return "You're next, and {desk} is empty." }
  (number, leaver) = (move.done + steps_ahead + 1, remaining[steps_ahead - 1].person.name)
  "Stay put for now. You go to {desk} at step {number}, once {leaver} has left it."
}
