// Lists a whole office at once, from rows that are pasted from a spreadsheet.
import calls { CallError }
import error
import server/backend { After, Staff, Tx }
import ../share/words { Area, Label, Name, Team, tidy }
import ./account_mail
import ./desks { DeskDetails }
import ./logins { Invitation }
import ./pasted_rows { Row }
import ./people { PersonDetails }
import ./history
import ./soundness { seats_each_person_once }
import ./state { State }

pub type Pasted = Text where it.size <= 300_000, "That's too much at once. Paste it in parts."
pub data Added { desks: Int, people: Int }

// What one row lists: a desk, a person, or a person and the desk where they sit.
data Entry { line: Int, desk: DeskDetails?, person: PersonDetails?, manager: Text, email: Text }

// Adds every row, or none if any has a mistake. Those who have an email address are invited.
export mutation load(_: Staff, pasted: Pasted) -> After<SeatingList, Added> {
  entries = read_entries(pasted)
  if entries.is_empty() {
    fail calls.invalid("Paste a row of headings, and at least one row under it.", field: "pasted")
  }

  if entries.any(entry => not entry.email.is_empty()) { account_mail.check_can_send() }
  After(SeatingList { entries })
}

data SeatingList { entries: List<Entry> }

SeatingList is backend.Change {
  fn save(self, staff: Staff, edit db: State, edit tx: Tx) -> Added {
    history.record(edit db, edit tx, "pasted a list of {@entries.size.with_noun("row", "rows")}")
    var newcomers = List<(Text, Entry)>()
    for entry in @entries {
      invariant every id: Text {
        if (old db).desks.row(id) is some(desk) { db.desks.row(id) == desk }
      }

      invariant if seats_each_person_once(old db) { seats_each_person_once(db) }
      invariant keeps_those_listed(old db, db)
      invariant every (id, _) in newcomers { (old db).people.row(id) is none }

      added = add_entry(edit db, edit tx, entry) catch refusal {
        fail mistake(entry.line, refusal.message)
      }

      if added is some(person_id) { newcomers.push((person_id, entry)) }
    }

    // This waits until everyone is listed, since a manager may come below those whom they manage.
    for (person_id, entry) in newcomers {
      invariant keeps_those_listed(old db, db)

      connect(staff, edit db, edit tx, person_id, entry) catch refusal {
        fail mistake(entry.line, refusal.message)
      }
    }

    Added {
      desks: @entries.count(entry => entry.desk is not none),
      people: @entries.count(entry => entry.person is not none),
    }
  }
}

spec fn keeps_those_listed(before: State, after: State) -> Bool {
  every id: Text {
    if before.people.row(id) is some(person) { after.people.row(id) == person }
  }
}

// Returns the id of the entry's person, if it has one.
fn add_entry(edit db: State, edit tx: Tx, entry: Entry) -> Text? {
  var occupant_id: Text? = none
  if entry.person is some(person) { occupant_id = people.add_one(edit db, edit tx, person) }
  if entry.desk is some(desk) { desks.add_one(edit db, edit tx, desk, occupant_id) }
  occupant_id
}

// Gives an entry's person their manager and their invitation.
fn connect(staff: Staff, edit db: State, edit tx: Tx, person_id: Text, entry: Entry) {
  claim db.people.differs_only_at((old db).people, person_id)

  person = entry.person else return
  if not entry.manager.is_empty() {
    manager_id =
      db.person_named(entry.manager) else fail calls.invalid("Nobody is called {entry.manager}.")
    _ = people.save(edit db, edit tx, person_id, PersonDetails { ..person, manager_id })
  }

  if entry.email.is_empty() { return }
  invitation = Invitation { person_id, email: entry.email, role: :employee }
  invitation.send(staff, edit db, edit tx) catch error.Error(_) {
    fail calls.invalid("{entry.email} can't be invited. It's mistyped, or already has an account.")
  }
}

// Fails at the first line that has a mistake.
fn read_entries(pasted: Str) -> List<Entry> {
  sheet = pasted_rows.read_sheet(pasted, pasted_rows.seating_list)
  entries = sheet.rows.map(row => entry_in(row))
  if sheet.mistakes.first() is some(first) { fail mistake(first.line, first.message) }
  entries
}

fn entry_in(row: Row) -> Entry {
  (line, label, area) = (row.line, tidy(row.desk), tidy(row.area))
  (name, team, manager, email) =
    (tidy(row.name), tidy(row.team), tidy(row.manager), tidy(row.email))
  if name.is_empty() and not (manager.is_empty() and email.is_empty()) {
    fail mistake(line, "A row with a manager or an email address needs a name.")
  }

  if name.is_empty() and label.is_empty() and not (area.is_empty() and team.is_empty()) {
    fail mistake(line, "A row needs a desk or a name.")
  }

  var entry = Entry { line, desk: none, person: none, manager, email }
  if not label.is_empty() {
    entry.desk = DeskDetails {
      label: Label.of(label)
        else fail mistake(line, "A desk's label can have up to 12 characters."),
      area: Area.of(area) else fail mistake(line, "A desk needs an area, of up to 60 characters."),
      is_temporary: false,
    }
  }

  if not name.is_empty() {
    entry.person = PersonDetails {
      name: Name.of(name) else fail mistake(line, "A name can have up to 60 characters."),
      team: Team.of(team) else fail mistake(line, "A team's name can have up to 60 characters."),
    }
  }

  entry
}

fn mistake(line: Int, message: Str) -> CallError {
  calls.invalid("Line {line}: {message}", field: "pasted")
}
