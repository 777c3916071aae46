// Where a seating list and a layout read the same text differently.
import server/scenarios { TestClient }
import ./layouts
import ./main { play }
import ./office { open_office }
import ./people { find_person }
import ./spreadsheet

// Returns what a seating list adds, or its mistake.
fn as_seating_list(planner: TestClient, pasted: Str) -> Text {
  added = planner.send(Server.spreadsheet.load(pasted)) catch refusal { return refusal.message }
  "{added.desks.with_noun("desk", "desks")}, {added.people.with_noun("person", "people")}"
}

// Returns the offers that a layout previews, or its mistakes.
fn as_layout(planner: TestClient, pasted: Str) -> Text {
  found = planner.send(Server.layouts.preview(pasted))
  offers = found.placements.map(it => Text("{it.desk.name} to {it.person.name}"))
  (offers + found.mistakes.map(it => Text("Line {it.line}: {it.message}"))).join(" ")
}

test "a layout ignores blank cells, above its headings or beyond them, and a seating list doesn't"
    with scenarios {
  play(() => {
    pat = open_office().pat
    expect as_seating_list(pat, ",,\nDesk,Area,Name\nE1,North,Di")
      == "Line 1: The headings can be Desk, Area, Name, Team, Manager and Email, once each."
    expect as_layout(pat, ",\nName,Desk\nAnn,D4") == "D4 to Ann"
    expect as_seating_list(pat, "Desk,Area,Name\nE3,North,Ed,")
      == "Line 2: There are more cells than headings."
    expect as_layout(pat, "Name,Desk\nAnn,D4,") == "D4 to Ann"
  })
}

test "only in a layout may a quoted cell follow a space, or run over two lines" with scenarios {
  play(() => {
    pat = open_office().pat
    expect as_seating_list(pat, "Desk,Area,Name\nE1,North, \"Lee, Jo\"")
      == "Line 2: This can't be read, since an unquoted cell contains a quote."
    expect as_seating_list(pat, "Desk,Area,Name\nE1,North,\"Lee, Jo\"") == "1 desk, 1 person"
    expect as_layout(pat, "Desk,Name\nD4, \"Lee, Jo\"") == "D4 to Lee, Jo"
    expect as_layout(pat, "Name,Desk\n\"Lee,\nJo\",D4") == "D4 to Lee, Jo"
  })
}

test "under a lone heading, a seating list takes a bare comma for its separator" with scenarios {
  play(() => {
    pat = open_office().pat
    expect as_seating_list(pat, "Name\nLee, Gus") == "Line 2: There are more cells than headings."
    expect as_seating_list(pat, "Name\n\"Lee, Gus\"") == "0 desks, 1 person"
    expect find_person(pat, "Lee, Gus").desk is none
  })
}
