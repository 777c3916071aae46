// A small office for scenes to play in, and the things that its people do.
import calls { ExportCall, Seen }
import time
import server/scenarios { TestClient }
import ./account { signed_in }
import ./desks { add_desks, DeskCount, find_desk, seat_at }
import ./logins { invite_listed }
import ./people { add_person, find_person }
import ./requests { ShownRequest }
import ./sign_offs
import ./groups
import ./moves
import ./offers
import ./progress
import ./spreadsheet

// Ann, Bo and Cy sit at D1, D2 and D3, and D4 and D5 are empty. Mia manages those three and Pat,
// who is a planner. Mia and Max have no manager, and Max manages nobody.
pub data Office {
  admin: TestClient,
  mia: TestClient,
  pat: TestClient,
  max: TestClient,
  ann: TestClient,
  bo: TestClient,
  cy: TestClient,
}

const seating_list = """
  Desk,Area,Name,Manager
  ,,Mia
  ,,Pat,Mia
  ,,Max
  D1,North,Ann,Mia
  D2,North,Bo,Mia
  D3,North,Cy,Mia
  D4,North
  D5,North
  """

// This makes few calls, since a race is tried in fewer orders the longer its scene is.
pub fn open_office() -> Office {
  admin = signed_in("admin")
  _ = admin.send(Server.spreadsheet.load(seating_list))
  ids = Map.of(admin.send(Server.people.list()), person => (Text(person.details.name), person.id))
  Office {
    admin,
    mia: invite_listed(admin, ids["Mia"], "Mia"),
    pat: invite_listed(admin, ids["Pat"], "Pat", :planner),
    max: invite_listed(admin, ids["Max"], "Max"),
    ann: invite_listed(admin, ids["Ann"], "Ann"),
    bo: invite_listed(admin, ids["Bo"], "Bo"),
    cy: invite_listed(admin, ids["Cy"], "Cy"),
  }
}

fn hire(admin: TestClient, name: Str, manager_id: Text, label: Str) -> TestClient {
  id = add_person(admin, name, manager_id)
  seat_at(admin, name, label)
  invite_listed(admin, id, name)
}

// Adds a circle of people whom Mia manages. Each sits at a desk such as `row`1, is named after it,
// and asks for the one before.
pub fn Office.add_circle(self, row: Str, size: DeskCount) -> List<TestClient> {
  add_desks(@admin, "{row}0", size)
  mia_id = @mia.send(Server.account.me()).id
  people = List.filled_by(size, i => hire(@admin, "Person-at-desk-{row}{i}", mia_id, "{row}{i}"))
  for i, person in people { ask_for(person, "{row}{(i + size - 1) % size}") }

  people
}

// ## What people do and see

pub fn ask_for(person: TestClient, label: Str, reason: Str = "") {
  replacing = Seen.of(person.send(Server.requests.mine()).asked?.request)
  person.send(Server.requests.ask(find_desk(person, label).id, replacing, reason))
}

pub fn request_of(person: TestClient) -> ShownRequest {
  person.send(Server.requests.mine()).asked?.request else panic("they haven't asked")
}

pub fn withdraw_request(person: TestClient) {
  person.send(Server.requests.withdraw(Seen.of(request_of(person))))
}

pub fn approve_for(manager: TestClient, person: TestClient) {
  manager.send(Server.sign_offs.approve(Seen.of(request_of(person))))
}

pub fn refuse_for(manager: TestClient, person: TestClient) {
  manager.send(Server.sign_offs.refuse(Seen.of(request_of(person)), ""))
}

pub fn cancel_for(planner: TestClient, person: TestClient) {
  planner.send(Server.sign_offs.cancel(Seen.of(request_of(person)), ""))
}

pub fn offer_to(planner: TestClient, name: Str, label: Str) {
  planner.send(Server.offers.make(find_person(planner, name).id, find_desk(planner, label).id))
}

pub fn offer_of(person: TestClient) -> ShownRequest {
  person.send(Server.requests.mine()).offer else panic("they have no offer")
}

pub fn withdraw_offer(planner: TestClient, person: TestClient) {
  planner.send(Server.offers.withdraw(Seen.of(offer_of(person))))
}

pub fn accept_offer(person: TestClient) {
  person.send(Server.offers.accept(Seen.of(offer_of(person))))
}

pub fn decline_offer(person: TestClient, reason: Str = "") {
  person.send(Server.offers.decline(Seen.of(offer_of(person)), reason))
}

// Returns the steps of this person's group, as in "Ann D4, Bo D1".
pub fn steps_for(person: TestClient) -> Text {
  group = person.send(Server.groups.mine()) else panic("they aren't in a group")
  group.steps.map(step => "{step.person.name} {step.to.name}").join(", ")
}

// Returns the groups, as in "ready: Bo, Ann | stranded: Cy".
pub fn board(client: TestClient) -> Text {
  client.send(Server.groups.list())
    .map(group => "{group.standing.name}: {group.members.map(it => it.person.name).join(", ")}")
    .join(" | ")
}

pub fn march(day: Int) -> time.Date {
  time.Date.of(2027, 3, day) else panic("March has no such day")
}

// Returns the call that releases this person's group, as it stands now.
pub fn releasing(person: TestClient, day: time.Date = march(5)) -> ExportCall<Int> {
  group = person.send(Server.groups.mine()) else panic("they aren't in a group")
  Server.moves.release(Seen.of(group), day)
}

// In these two a step counts from 1, as it does on the screen. The server's positions count from 0.
pub fn tick(person: TestClient, step: Int, number: Int = 1) {
  person.send(Server.progress.tick(number, step - 1))
}

pub fn undo(person: TestClient, step: Int, number: Int = 1) {
  person.send(Server.progress.untick(number, step - 1))
}

// ## Getting a group some of the way
// Wishes are written as in "Ann D2, Bo D1".

// Has these people ask for these desks in turn, and Mia approve.
pub fn Office.agree_on(self, wishes: Str) {
  for (person, label) in @read_wishes(wishes) {
    ask_for(person, label, reason: "Nearer the window")
    approve_for(@mia, person)
  }
}

// Does that, and has Pat release the first one's group. Returns the move's number.
pub fn Office.release(self, wishes: Str) -> Int {
  @agree_on(wishes)
  @pat.send(releasing(@read_wishes(wishes)[0].0))
}

// Does that, and has Pat tick off every step.
pub fn Office.finish(self, wishes: Str) {
  move = @pat.send(Server.moves.one(@release(wishes)))
  for step in 1..=move.steps.size { tick(@pat, step, move.number) }
}

fn Office.read_wishes(self, wishes: Str) -> List<(TestClient, Text)> {
  wishes.split_text(", ").list().map(wish => match wish.words().list() {
    ["Ann", label] => (@ann, Text(label))
    ["Bo", label] => (@bo, Text(label))
    ["Cy", label] => (@cy, Text(label))
    ["Pat", label] => (@pat, Text(label))
    else => panic("a wish is a label after the name of someone whom Mia manages")
  })
}
