// Reads the rows that a planner pastes from a spreadsheet, as a seating list or as a layout. The
// two are read a little differently, and `Format` has every way in which they differ.
import csv
import ../share/words { tidy }

pub type Format {
  columns: List<Text>,
  needs_every_column: Bool,
  wrong_headings: Text,

  // A quoted cell has to end on its own line, and a ditto mark is a mistake, so that no quote can
  // join two rows.
  is_one_row_a_line: Bool,

  // A quote that follows a space opens a quoted cell, as in `D4, "Lee, Jo"`.
  trims_around_quotes: Bool,

  // Blank headings, rows of blank cells, and blank cells under no heading are passed over.
  ignores_blanks: Bool,

  // If the first line has no separator, it's guessed from the rows below.
  guesses_from_rows: Bool,
  stops_at_a_mistake: Bool,
}

pub const seating_list = Format {
  columns: ["desk", "area", "name", "team", "manager", "email"],
  needs_every_column: false,
  wrong_headings: "The headings can be Desk, Area, Name, Team, Manager and Email, once each.",
  is_one_row_a_line: true,
  trims_around_quotes: false,
  ignores_blanks: false,
  guesses_from_rows: true,
  stops_at_a_mistake: true,
}

pub const layout = Format {
  columns: ["name", "desk"],
  needs_every_column: true,
  wrong_headings: "The headings have to be Name and Desk.",
  is_one_row_a_line: false,
  trims_around_quotes: true,
  ignores_blanks: true,
  guesses_from_rows: false,
  stops_at_a_mistake: false,
}

// The cells haven't been tidied, and one that's missing is empty.
pub data Row {
  line: Int,
  desk: Text,
  area: Text,
  name: Text,
  team: Text,
  manager: Text,
  email: Text,
}

pub data Mistake { line: Int, message: Text }

// Reading always stops at wrong headings, and at text that can't be split into cells.
pub data Sheet { rows: List<Row> = [], mistakes: List<Mistake> = [] }

pub fn read_sheet(pasted: Str, format: Format) -> Sheet {
  var sheet = Sheet {}
  read_into(edit sheet, pasted, format) catch mistake { sheet.mistakes.push(mistake) }
  sheet
}

// ## From cells to rows

fn read_into(edit sheet: Sheet, pasted: Str, format: Format) {
  var headings = List<Text>(), last_line = 1
  split_into_cells(pasted, format, (line, cells) => {
    last_line = line
    if format.ignores_blanks and cells.all(is_blank) { return }
    if headings.is_empty() {
      headings = cells.map(heading => tidy(heading).lower_ascii())
      check_headings(line, headings, format)
    } else if has_stray_cell(headings, cells, format) {
      mistake = Mistake { line, message: "There are more cells than headings." }
      if format.stops_at_a_mistake { fail mistake }
      sheet.mistakes.push(mistake)
    } else {
      sheet.rows.push(row_of(line, headings, cells))
    }
  })

  if headings.is_empty() { check_headings(last_line, [], format) }
}

fn is_blank(cell: Text) -> Bool { tidy(cell).is_empty() }

fn check_headings(line: Int, headings: [Text], format: Format) {
  given = headings.filter(heading => not (format.ignores_blanks and heading.is_empty()))
  are_right = given.all(heading => format.columns.has(heading))
    and Set.of(given).size == given.size
    and (given.size == format.columns.size or not format.needs_every_column)
  if not are_right { fail Mistake { line, message: format.wrong_headings } }
}

fn has_stray_cell(headings: [Text], cells: [Text], format: Format) -> Bool {
  any at, cell in cells {
    (at >= headings.size or headings[at].is_empty())
      and not (format.ignores_blanks and is_blank(cell))
  }
}

fn row_of(line: Int, headings: [Text], cells: [Text]) -> Row {
  Row {
    line,
    desk: cell_under("desk", headings, cells),
    area: cell_under("area", headings, cells),
    name: cell_under("name", headings, cells),
    team: cell_under("team", headings, cells),
    manager: cell_under("manager", headings, cells),
    email: cell_under("email", headings, cells),
  }
}

fn cell_under(column: Str, headings: [Text], cells: [Text]) -> Text {
  at = headings.find(column) else return ""
  cells.get(at) else ""
}

// ## From text to cells

// Calls `visit` with the line and the cells of each row. An empty line isn't one.
fn split_into_cells(pasted: Str, format: Format, visit: fn(Int, [Text]) fails Mistake) {
  if format.is_one_row_a_line {
    unified = pasted.replace("\r\n", "\n").replace("\r", "\n")
    separator = separator_of(unified, format)
    for at, text in unified.lines() {
      if cells_of_line(at + 1, text, separator, format) is some(cells) { visit(at + 1, cells) }
    }
  } else {
    separator = separator_of(pasted, format)
    text = repaired(pasted, separator, format)
    var reader = csv.reader(text, separator)
    while next_row(edit reader) { visit(reader.line, reader.row) }
  }
}

fn next_row(edit reader: csv.Reader) -> Bool {
  reader.next() catch problem { fail unreadable(problem.line, problem) }
}

// The headings show this best, since a name may have any separator, or a stray quote.
fn separator_of(pasted: Str, format: Format) -> csv.Separator {
  headings = pasted.trim().cut('\n').0
  separator = csv.guess_separator(headings)
  if format.guesses_from_rows and not headings.has(separator) {
    csv.guess_separator(pasted)
  } else {
    separator
  }
}

// Unlike a CSV file, pasted rows needn't escape the quotes in a cell.
fn repaired(text: Str, separator: csv.Separator, format: Format) -> Text {
  leniency = csv.Leniency { quotes: :allow_stray, trim_around_quotes: format.trims_around_quotes }
  csv.repair(text, separator, leniency)
}

fn unreadable(line: Int, problem: csv.ParseError) -> Mistake {
  Mistake { line, message: "This can't be read, since {problem.kind.message()}." }
}

fn cells_of_line(line: Int, text: Str, separator: csv.Separator, format: Format) -> List<Text>? {
  if has_ditto_mark(text, separator) {
    fail Mistake { line, message: `A cell is only a ditto mark ("). Write out what it stands for.` }
  }

  rows = csv.rows(repaired(text, separator, format), separator) catch problem {
    if problem.kind is not :unclosed_quote { fail unreadable(line, problem) }
    fail Mistake {
      line,
      message: "A quote isn't closed on this line. Each row has to be on one line.",
    }
  }

  rows.first()
}

// A CSV reader would take a ditto mark to open a quoted cell, so this looks before one does.
fn has_ditto_mark(text: Str, separator: csv.Separator) -> Bool {
  var is_in_quotes = false
  for piece in text.split(separator) {
    // The second is how a spreadsheet saves the first in a file.
    if not is_in_quotes and tidy(piece) is `"` | `""""` { return true }
    quoted = if is_in_quotes { some(piece) } else { piece.strip_prefix(`"`) }
    is_in_quotes = quoted is some(rest) and not rest.replace(`""`, "").has('"')
  }

  false
}
