// The board of every group that hasn't been released.
import calls
import icons { Icon }
import text_search
import widgets/menus
import widgets/tabs
import ../../src/account
import ../../src/groups { Group }
import ../../src/requests { ShownRequest }
import ../../src/sign_offs
import ../../src/standing { Standing }
import ./group_card { GroupCard }
import ./layout { Shell }
import ./offer_forms { OfferButton, WithdrawDialog }
import ./release_button { ReleaseButton }
import ./request_parts { AnswerDialog, Notes }
import ./subjects { choosing, request_key }

table Showing | label: Str {
  everything  | "All"
  ready       | "Ready"
  waiting     | "Waiting"
  stranded    | "Stranded"
}

table Showing.includes(self, standing: Standing) -> Bool {
  :everything | _                   => true
  :ready      | :ready              => true
  :stranded   | :stranded           => true
  :waiting    | :ready or :stranded => false
  :waiting    | _                   => true
  _           | _                   => false
}

fn is_match(group: Group, search: Str) -> Bool {
  words = group.members.map(it => "{it.person.name} {it.from?.name else ""} {it.to.name}").join(" ")
  text_search.contains("{words} {group.blocker?.person.name else ""}", search.trim())
}

view GroupsScreen(edit show: Showing = :everything, edit search: Text = "") at "/groups" in Shell {
  live me = await Server.account.me()
  live board = await Server.groups.list()
  live found = @board.filter(group => @show.includes(group.standing) and is_match(group, @search))

  <title>"Groups"</title>
  <header>
    <hgroup>
      <h1>"Groups"</h1>
      <p>"Requests that depend on each other. Each group moves whole, or not at all."</p>
    </hgroup>
  </header>
  <Totals board={@board}/>
  <div class="row">
    <tabs.Tabs
      id="groups"
      aria-label="Groups to show"
      items={Showing.all}
      selected={@show}
      on.select={@show = value}
    >
      view label(choice) { {choice.label} }
    </tabs.Tabs>
    <input
      type="search"
      class="search end"
      aria-label="Find a person or a desk"
      placeholder="Find a person or a desk"
      value={edit @search}
    />
  </div>
  <tabs.Panel id="groups" class="stack">
    if @board.is_empty() {
      <p class="empty">"There are no open requests. Groups form here as people ask for desks."</p>
    } else if @found.is_empty() {
      <p class="empty">"There are no such groups."</p>
    }
    for group in @found {
      <GroupCard group={group}>
        if @me.is_planner {
          <CancelMenu members={group.members}/>
          if group.standing is :blocked | :stranded and group.blocker is some(blocker) {
            <OfferButton key={blocker.person.id} person={blocker.person}/>
          }
          if group.standing is :ready { <ReleaseButton group={group}/> }
        }
      </GroupCard>
    }
  </tabs.Panel>
}

view Totals(board: [Group]) {
  live everyone = board.flat_map(group => group.members)
  live unanswered = @everyone.count(member => member.stage is :offered)

  <dl class="stats">
    <div><dt>"People asking"</dt><dd>"{@everyone.size - @unanswered}"</dd></div>
    if @unanswered > 0 {
      <div><dt>"Unanswered offers"</dt><dd>"{@unanswered}"</dd></div>
    }
    <div>
      <dt>"Sign-offs to come"</dt><dd>"{@everyone.count(member => member.stage is :pending)}"</dd>
    </div>
    <div><dt>"Groups ready"</dt><dd>"{board.count(group => group.standing is :ready)}"</dd></div>
    <div>
      <dt>"People stranded"</dt>
      <dd>
        "{board.filter(group => group.standing is :stranded).sum(group => group.members.size)}"
      </dd>
    </div>
  </dl>
}

view CancelMenu(members: [ShownRequest]) {
  live choice = choosing(members, request_key)
  live has_offers = members.any(member => member.stage is :offered)

  <menus.Menu
    class="ghost icon"
    aria-label={if @has_offers { "Cancel or withdraw" } else { "Cancel a request" }}
  >
    view label() { <Icon name={icons.ellipsis}/> }
    for member in members key member.person.id {
      <menus.MenuItem on.click={@choice.open(member)}>
        if member.stage is :offered {
          "Withdraw {member.person.name}'s offer"
        } else {
          "Cancel {member.person.name}'s request"
        }
      </menus.MenuItem>
    }
  </menus.Menu>
  if @choice.chosen is some(request) {
    if request.stage is :offered {
      <WithdrawDialog offer={request} on.close={@choice.close()}/>
    } else {
      <CancelDialog request={request} on.close={@choice.close()}/>
    }
  }
}

view CancelDialog(request: ShownRequest, on.close) {
  live decision = calls.deciding_on(request)
  live details = Server.sign_offs.one(request.person.id)

  <AnswerDialog
    question="Cancel {request.person.name}'s request for {request.to.name}?"
    accept="Cancel the request"
    on.answer={await Server.sign_offs.cancel(@decision.seen, value)}
    on.close={on.close()}
  >
    if @details is some(some(asked)) { <Notes asked={asked}/> }
  </AnswerDialog>
}
