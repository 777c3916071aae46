// Lists a whole office at once, from rows that are pasted from a spreadsheet.
import calls { CallError }
import csv
import error
import server/backend { After, Staff, Tx }
import ../share/words { Area, Label, Name, Team, tidy }
import ./account_mail
import ./desks { DeskDetails }
import ./logins { Invitation }
import ./people { PersonDetails }
import ./history
import ./soundness { seats_each_person_once }
import ./state { State }

pub type Pasted = Text where it.size <= 300_000, "That's too much at once. Paste it in parts."
pub data Added { desks: Int, people: Int }

// A row has a desk, a person, or a person and the desk where they sit.
data Row { line: Int, desk: DeskDetails?, person: PersonDetails?, manager: Text, email: Text }

const columns: [Str] = ["desk", "area", "name", "team", "manager", "email"]

// Adds every row, or none if any has a mistake. Those who have an email address are invited.
export mutation load(_: Staff, pasted: Pasted) -> After<Sheet, Added> {
  rows = read_rows(pasted)
  if rows.is_empty() {
    fail calls.invalid("Paste a row of headings, and at least one row under it.", field: "pasted")
  }

  if rows.any(row => not row.email.is_empty()) { account_mail.check_can_send() }
  After(Sheet { rows })
}

data Sheet { rows: List<Row> }

Sheet is backend.Change {
  fn save(self, staff: Staff, edit db: State, edit tx: Tx) -> Added {
    history.record(edit db, edit tx, "pasted a list of {@rows.size.with_noun("row", "rows")}")
    var newcomers = List<(Text, Row)>()
    for row in @rows {
      invariant every id: Text {
        if (old db).desks.row(id) is some(desk) { db.desks.row(id) == desk }
      }

      invariant if seats_each_person_once(old db) { seats_each_person_once(db) }
      invariant keeps_those_listed(old db, db)
      invariant every (id, _) in newcomers { (old db).people.row(id) is none }

      added = add_row(edit db, edit tx, row) catch refusal {
        fail mistake(row.line, refusal.message)
      }

      if added is some(person_id) { newcomers.push((person_id, row)) }
    }

    // This waits until everyone is listed, since a manager may come below those whom they manage.
    for (person_id, row) in newcomers {
      invariant keeps_those_listed(old db, db)

      connect(staff, edit db, edit tx, person_id, row) catch refusal {
        fail mistake(row.line, refusal.message)
      }
    }

    Added {
      desks: @rows.count(row => row.desk is not none),
      people: @rows.count(row => row.person is not none),
    }
  }
}

spec fn keeps_those_listed(before: State, after: State) -> Bool {
  every id: Text {
    if before.people.row(id) is some(person) { after.people.row(id) == person }
  }
}

// Returns the id of the row's person, if it has one.
fn add_row(edit db: State, edit tx: Tx, row: Row) -> Text? {
  var occupant_id: Text? = none
  if row.person is some(person) { occupant_id = people.add_one(edit db, edit tx, person) }
  if row.desk is some(desk) { desks.add_one(edit db, edit tx, desk, occupant_id) }
  occupant_id
}

// Gives a row's person their manager and their invitation.
fn connect(staff: Staff, edit db: State, edit tx: Tx, person_id: Text, row: Row) {
  claim db.people.differs_only_at((old db).people, person_id)

  person = row.person else return
  if not row.manager.is_empty() {
    manager_id =
      db.person_named(row.manager) else fail calls.invalid("Nobody is called {row.manager}.")
    _ = people.save(edit db, edit tx, person_id, PersonDetails { ..person, manager_id })
  }

  if row.email.is_empty() { return }
  invitation = Invitation { person_id, email: row.email, role: :employee }
  invitation.send(staff, edit db, edit tx) catch error.Error(_) {
    fail calls.invalid("{row.email} can't be invited. It's mistyped, or already has an account.")
  }
}

// Each line is read by itself, so that no quote can join it to another.
fn read_rows(pasted: Str) -> List<Row> {
  unified = pasted.replace("\r\n", "\n").replace("\r", "\n")
  separator = separator_of(unified)
  var headings = List<Text>(), rows = List<Row>()
  for at, text in unified.lines() {
    line = at + 1
    cells = read_cells(line, text, separator) else continue
    if headings.is_empty() {
      headings = read_headings(line, cells)
    } else {
      rows.push(read_row(line, headings, cells))
    }
  }

  rows
}

// The headings decide this if there are several, since a stray quote below could spoil a guess.
fn separator_of(pasted: Str) -> csv.Separator {
  headings = pasted.trim().cut('\n').0
  separator = csv.guess_separator(headings)
  if headings.has(separator) { separator } else { csv.guess_separator(pasted) }
}

// Returns none for an empty line.
fn read_cells(line: Int, text: Str, separator: csv.Separator) -> List<Text>? {
  if has_ditto_mark(text, separator) {
    fail mistake(line, `A cell is only a ditto mark ("). Write out what it stands for.`)
  }

  // Unlike a CSV file, pasted rows needn't escape the quotes in a cell.
  repaired = csv.repair(text, separator, csv.Leniency { quotes: :allow_stray })
  rows = csv.rows(repaired, separator) catch problem {
    fail mistake(line, match problem.kind {
      :unclosed_quote => "A quote isn't closed on this line. Each row has to be on one line."
      else => "This can't be read, since {problem.kind.message()}."
    })
  }

  rows.first()
}

// A CSV reader would take a ditto mark to open a quoted cell, so this looks before one does.
fn has_ditto_mark(text: Str, separator: csv.Separator) -> Bool {
  var is_in_quotes = false
  for piece in text.split(separator) {
    // The second is how a spreadsheet saves the first in a file.
    if not is_in_quotes and tidy(piece) is `"` | `""""` { return true }
    quoted = if is_in_quotes { some(piece) } else { piece.strip_prefix(`"`) }
    is_in_quotes = quoted is some(rest) and not rest.replace(`""`, "").has('"')
  }

  false
}

fn read_headings(line: Int, cells: [Text]) -> List<Text> {
  headings = cells.map(heading => tidy(heading).lower_ascii())
  if headings.any(heading => not columns.has(heading)) or Set.of(headings).size < headings.size {
    fail mistake(line, "The headings can be Desk, Area, Name, Team, Manager and Email, once each.")
  }

  headings
}

fn read_row(line: Int, headings: [Text], cells: [Text]) -> Row {
  if cells.size > headings.size { fail mistake(line, "There are more cells than headings.") }
  [label, area, name, team, manager, email] = columns.map(
    column => cell_under(column, headings, cells) else ""
  ) else panic("there are six columns")

  if name.is_empty() and not (manager.is_empty() and email.is_empty()) {
    fail mistake(line, "A row with a manager or an email address needs a name.")
  }

  if name.is_empty() and label.is_empty() and not (area.is_empty() and team.is_empty()) {
    fail mistake(line, "A row needs a desk or a name.")
  }

  var row = Row { line, desk: none, person: none, manager, email }
  if not label.is_empty() {
    row.desk = DeskDetails {
      label: Label.of(label)
        else fail mistake(line, "A desk's label can have up to 12 characters."),
      area: Area.of(area) else fail mistake(line, "A desk needs an area, of up to 60 characters."),
      is_temporary: false,
    }
  }

  if not name.is_empty() {
    row.person = PersonDetails {
      name: Name.of(name) else fail mistake(line, "A name can have up to 60 characters."),
      team: Team.of(team) else fail mistake(line, "A team's name can have up to 60 characters."),
    }
  }

  row
}

fn cell_under(column: Str, headings: [Text], cells: [Text]) -> Text? {
  tidy(try cells.get(try headings.find(column)))
}

fn mistake(line: Int, message: Str) -> CallError {
  calls.invalid("Line {line}: {message}", field: "pasted")
}
