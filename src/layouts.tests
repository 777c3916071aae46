import random
import tasks
import test_tabs { css }
import server/scenarios { checkpoint, TestClient, wait }
import ../share/words { Label, Name }
import ./desks { add_desks, find_desk, seat_at, seating }
import ./history { latest_deeds }
import ./main { play }
import ./notices { news_for }
import ./office {
  accept_offer, approve_for, ask_for, board, offer_to, Office, open_office, refuse_for, steps_for,
  withdraw_offer,
}
import ./people { add_person }
import ./requests
import ./state { Decision, Desk, Person, Request, Status }
import ./spreadsheet

// Rows are written as in "Ann, D4; Bo, D1".
fn sheet(rows: Str) -> Text { "Name, Desk\n{rows.replace("; ", "\n")}" }

fn preview_of(planner: TestClient, rows: Str) -> Preview {
  planner.send(Server.layouts.preview(sheet(rows)))
}

pub fn lay_out(planner: TestClient, rows: Str) {
  planner.send(Server.layouts.save(sheet(rows), Seen.of(preview_of(planner, rows).placements)))
}

fn pairs(placements: [Placement]) -> Text {
  placements.map(it => "{it.person.name}, {it.desk.name}").join("; ")
}

fn mistakes_in(planner: TestClient, pasted: Str) -> List<Text> {
  planner.send(Server.layouts.preview(pasted)).mistakes.map(it => "{it.line}: {it.message}")
}

test "a layout's offers count in the order of its rows, and are never borrowed" with scenarios {
  play(() => {
    Office { mia, pat, ann, bo, cy, .. } = open_office()
    rows = "Bo, D3; Cy, D1; Ann, D2"
    expect pairs(preview_of(pat, rows).placements) == rows and preview_of(pat, rows).staying == []
    lay_out(pat, rows)
    expect board(pat) == "awaiting_answers: Bo, Ann, Cy" and seating(pat) == "D1 Ann, D2 Bo, D3 Cy"
    expect latest_deeds(pat)[..3]
      == ["Pat offered D2 to Ann.", "Pat offered D1 to Cy.", "Pat offered D3 to Bo."]
    for person in [ann, cy, bo] { accept_offer(person) }

    for person in [ann, cy, bo] { approve_for(mia, person) }

    expect steps_for(ann) == "Bo D4, Ann D2, Cy D1, Bo D3"
    offer_to(pat, "Max", "D4")
    expect steps_for(ann) == "Bo D5, Ann D2, Cy D1, Bo D3"
    offer_to(pat, "Mia", "D5")
    expect board(pat)
      == "needs_temporary_desk: Bo, Ann, Cy | awaiting_answers: Max | awaiting_answers: Mia"
  })
}

test "a refused request keeps its row's place after an offer has set it aside" with scenarios {
  play(() => {
    Office { mia, pat, ann, bo, .. } = open_office()
    lay_out(pat, "Ann, D2; Bo, D1")
    for person in [ann, bo] { accept_offer(person) }
    refuse_for(mia, bo)
    offer_to(pat, "Bo", "D5")
    withdraw_offer(pat, bo)
    for person in [ann, bo] { approve_for(mia, person) }
    expect steps_for(ann) == "Ann D4, Bo D1, Ann D2"
  })
}

test "all mistakes are shown at once, and any one stops the layout" with scenarios {
  play(() => {
    Office { pat, cy, .. } = open_office()
    ask_for(cy, "D5")
    wait(10s)
    (since, rows) = (checkpoint(), "Ann, D4; Zed, D1; Bo, D5; Max, D9")
    expect mistakes_in(pat, sheet(rows)) == [
      "3: Nobody is called Zed.",
      "4: D5 is already promised to Cy.",
      "5: There's no desk called D9.",
    ]
    expect lay_out(pat, rows) fails e and e.message.contains("Line 3")
    expect mistakes_in(pat, sheet("Ann, D1; Bo, D1")) == ["3: D1 is also on line 2."]
    expect lay_out(pat, "Ann, D1; Bo, D1") fails e and e.message.contains("Line 3")
    wait(10s)
    expect board(pat) == "needs_sign_offs: Cy" and since.outgoing_calls("MAIL").is_empty()

    found = preview_of(pat, "cy, d5; Ann, D1; Max, D2")
    expect (found.skipped, pairs(found.placements), pairs(found.staying))
      == (2, "Max, D2", "Bo, D2")
    lay_out(pat, "cy, d5; Ann, D1; Max, D2")
    expect board(pat) == "needs_sign_offs: Cy | blocked: Max"
  })
}

test "each kind of mistake is named, at its own line" with scenarios {
  play(() => {
    Office { mia, pat, ann, bo, .. } = open_office()
    ask_for(ann, "D4")
    approve_for(mia, ann)
    ask_for(bo, "D1")
    refuse_for(mia, bo)
    rows = "Ann, D4; ; , D5; Max; ann, D9; Lee, Jo, D2; ,; Bo, D1; Zed, d4; Mia, D2; Cy, \"D3"
    expect mistakes_in(pat, sheet(rows)) == [
      "4: The name is missing.",
      "5: The desk is missing.",
      "6: Ann is also on line 2.",
      "6: There's no desk called D9.",
      "7: There are more cells than headings.",
      "9: Bo was turned down for D1, and Ann's group is ready to move.",
      "10: Nobody is called Zed.",
      "10: D4 is also on line 2.",
      "12: This can't be read, since a quote isn't closed.",
    ]
    for pasted in ["", "Max,D5", "Name", "Name,Desk,Team", "Name,Desk,Name"] {
      expect mistakes_in(pat, pasted) == ["1: The headings have to be Name and Desk."]
    }
  })
}

test "a layout may have any case, spacing, separator and order of columns" with scenarios {
  play(() => {
    Office { pat, .. } = open_office()
    _ = add_person(pat, `Lee, "Jo"`)
    add_desks(pat, "N 1", 1)
    for pasted in [
      "\u{feff}desk\tNAME\t\r\n n  1\tlee,\u{a0}\"JO\" \t\r\n",
      "\nName;Desk\nLee, \"Jo\";N 1",
      "Name, Desk\n\"Lee, \"\"Jo\"\"\", \"N 1\"",
    ] {
      expect pairs(pat.send(Server.layouts.preview(pasted)).placements) == `Lee, "Jo", N 1`
    }
  })
}

test "the warning is of those who would have nothing open, even if they were refused"
    with scenarios {
  play(() => {
    Office { mia, pat, ann, bo, .. } = open_office()
    ask_for(ann, "D4")
    ask_for(bo, "D5")
    refuse_for(mia, bo)
    expect pairs(preview_of(pat, "Max, D1; Mia, D2; Pat, D3").staying) == "Bo, D2; Cy, D3"
    expect pairs(preview_of(pat, "Max, D1; Mia, D2; Pat, D3; Cy, D5").staying) == "Bo, D2"
    before = bo.send(Server.requests.mine()).asked
    lay_out(pat, "Bo, D3")
    expect bo.send(Server.requests.mine()).asked == before
  })
}

test "nothing is saved if the offers would differ from the preview's" with scenarios {
  asker = each("Bo", "Cy")
  play(() => {
    Office { pat, bo, cy, .. } = open_office()
    rows = "Ann, D4; Bo, D5"
    saving = Server.layouts.save(sheet(rows), Seen.of(preview_of(pat, rows).placements))
    ask_for(if asker == "Bo" { bo } else { cy }, "D5")
    expect pat.send(saving) fails e and e.message.starts_with("Nothing was saved")
    expect board(pat) == "needs_sign_offs: {asker}"
  })
}

test "pasting a layout again makes no offers, and sends no email" with scenarios {
  play(() => {
    (here, since) = (open_office(), checkpoint())
    lay_out(here.pat, "Ann, D4; Bo, D1; Cy, D2")
    accept_offer(here.bo)
    wait(10s)
    expect ["ann", "bo", "cy", "mia"].all(name => news_for(since, name).size == 1)
    deeds = latest_deeds(here.pat)
    expect preview_of(here.pat, "Ann, D4; Bo, D1; Cy, D2") == Preview { skipped: 3 }
    lay_out(here.pat, "Ann, D4; Bo, D1; Cy, D2")
    wait(10s)
    expect since.outgoing_calls("MAIL").size == 4 and latest_deeds(here.pat) == deeds
  })
}

test "a layout races a request for one of its desks, and is saved whole or not at all"
    with scenarios {
  set_time_limit(2m)
  play(() => {
    Office { pat, cy, .. } = open_office()
    rows = "Ann, D4; Bo, D5"
    rivals = [
      (pat, Server.layouts.save(sheet(rows), Seen.of(preview_of(pat, rows).placements))),
      (cy, Server.requests.ask(find_desk(cy, "D5").id, Seen.of(none), "")),
    ]
    simulate(only: [], () => {
      replies = tasks.map_index(rivals.size, i => rivals[i].0.post_call(rivals[i].1))
      expect replies.count(reply => reply.contains("is already promised")) == 1
    })

    expect board(pat) is "needs_sign_offs: Cy" | "awaiting_answers: Ann | awaiting_answers: Bo"
  })
}

// Half of the people have asked for an empty desk, and the others were turned down for theirs.
test "a layout is quick even if each row's person was turned down for its desk" {
  set_time_limit(2m)
  var db = State {}, rows = List<Text>()
  decision = Decision { by: "max", at: Moment.epoch() }
  status_of_others = each(Status.refused(decision), Status.approved(decision))
  for number in 0..2_000 {
    (id, ahead) = (Text("{number}"), Text("{number - 1}"))
    db.people.insert(id, Person { name: id, manager_id: "max" })
    db.desks.insert(id, Desk { label: id, area: "North", occupant_id: id })
    db.desks.insert("E{id}", Desk { label: "E{id}", area: "North" })
    if number % 2 == 0 {
      db.requests.insert(id, Request {
        desk_id: "E{id}",
        asked_at: decision.at,
        status: status_of_others,
      })
    } else {
      db.turn_downs.put((ahead, id), ())
      rows.push("{id}, {ahead}")
    }
  }

  pasted = sheet(rows.join("; "))
  found = tasks.isolated(limits: tasks.Limits { cpu: :total(500ms) }, () => examine(db, pasted))
  expect found.mistakes.size == if status_of_others is :approved(_) { 1_000 } else { 0 }
}

// These are what a spreadsheet or a CSV file treats specially. Names are made of them.
const pieces: [Str] = [
  "Jo", "é", "007", "3-4", "true", "=", "@", "+", "-", "'", "\"", ",", ";", "|", " ", "  ", "\\",
]

fn odd_text(edit dice: random.Rng) -> Text {
  List.filled_by(1 + dice.below(3), _ => Text(pieces[dice.below(pieces.size)])).join("").trim()
}

test "whatever people and desks are called, their seating is read back as it was" (seed: u32) {
  var db = State {}, dice = random.new(seed)
  for number in 0..40 {
    (id, name, label) = (Text("{number}"), odd_text(edit dice), odd_text(edit dice))
    if db.person_named(name) is not none or db.desk_labeled(label) is not none { continue }
    db.people.insert(id, Person { name: Name.of(name) else continue })
    db.desks.insert(id, Desk {
      label: Label.of(label) else continue,
      area: "North",
      occupant_id: id,
    })
  }

  expect examine(db, as_file(db)) == Preview { skipped: db.desks.size() }
}

// ## Through the page

test "a planner downloads today's seating, and pastes it back" with scenarios, test_tabs {
  play(() => {
    Office { pat, .. } = open_office()
    add_desks(pat, "007", 1)
    for (name, label) in [(`Lee, "Jo"`, "D5"), ("=Di", "007")] {
      _ = add_person(pat, name)
      seat_at(pat, name, label)
    }

    tab = pat.open_tab("/offers/layout")
    tab.click("Download today's seating")
    [file] = tab.downloads() else panic("there isn't one download")
    expect file.name == "seating.csv"
    expect csv.rows(file.text(), ',').map(row => row.join("|"))
      == ["Name|Desk", "'=Di|'007", "Ann|D1", "Bo|D2", "Cy|D3", `Lee, "Jo"|D5`]
    tab.type("Rows", file.text())
    tab.click("Preview")
    expect tab.is_visible("This would make 0 offers, and skip 5 rows.")
    expect tab.count(css(".outcome button")) == 0
  })
}

test "a planner pastes a layout, puts it right, and saves what the preview shows"
    with scenarios, test_tabs {
  play(() => {
    Office { pat, ann, .. } = open_office()
    expect ann.open_tab("/offers/layout").is_visible("Only a planner can do this.")
    tab = pat.open_tab("/offers")
    tab.click("Offer a whole layout")
    tab.type("Rows", sheet("Ann, D4; Zed, D1; Max, D9"))
    tab.click("Preview")
    expect tab.texts(css(".mistakes li"))
      == ["Line 3: Nobody is called Zed.", "Line 4: There's no desk called D9."]
    expect tab.count(css(".outcome")) == 0

    tab.type("Rows", sheet("Ann, D1; Max, D2"))
    tab.click("Preview")
    expect tab.is_visible("This would make 1 offer, and skip 1 row.")
    expect tab.texts(css(".staying li")) == ["Bo sits at D2, and has nowhere to go."]

    tab.type("Rows", sheet("Bo, D3; Cy, D1; Ann, D2"))
    expect tab.count(css(".outcome")) == 0
    tab.click("Preview")
    expect tab.texts(css(".outcome td")) == ["Bo", "D3", "Cy", "D1", "Ann", "D2"]
    expect tab.count(css(".staying")) == 0
    tab.click("Make 3 offers")
    expect tab.texts(css(".unanswered td:first-child")) == ["Bo", "Cy", "Ann"]
    tab.click("Groups")
    expect tab.texts(css(".group h2, .group .badge")) == ["Circle of 3", "Awaiting answers"]
    expect tab.texts(css(".stats dd")) == ["0", "3", "0", "0", "0"]
  })
}

test "a planner whose preview is out of date is told that nothing was saved"
    with scenarios, test_tabs {
  play(() => {
    Office { pat, cy, .. } = open_office()
    tab = pat.open_tab("/offers/layout")
    tab.type("Rows", sheet("Ann, D4; Bo, D5"))
    tab.click("Preview")
    ask_for(cy, "D5")
    wait(5s)
    tab.click("Make 2 offers")
    expect tab.has_text(css(".outcome"), "Nothing was saved. Line 3: D5 is already promised to Cy.")
    expect board(pat) == "needs_sign_offs: Cy"
  })
}

test "a layout whose reply is lost is saved once" with scenarios, test_tabs {
  play(() => {
    (here, since) = (open_office(), checkpoint())
    tab = here.pat.open_tab("/offers/layout")
    tab.type("Rows", sheet("Ann, D4"))
    tab.click("Preview")
    tab.set_network(:lost_reply(1))
    tab.click("Make 1 offer")
    wait(1m)
    expect tab.address() == "/offers" and since.outgoing_calls("MAIL").size == 1
  })
}

test "a long chain of offers names only the first few who have to answer"
    with scenarios, test_tabs {
  play(() => {
    pat = open_office().pat
    seats = List.filled_by(12, i => Text("E{i + 1},North,P{i}"))
    _ = pat.send(Server.spreadsheet.load("Desk,Area,Name\nE0,North\n{seats.join("\n")}"))
    lay_out(pat, List.filled_by(12, i => Text("P{i}, E{i}")).join("; "))
    expect pat.open_tab("/groups").texts(css(".explanation"))
      == ["Still to answer an offer: P0, P1, P2, P3, P4, P5, P6, P7, P8 and 3 others."]
  })
}
