import random
import test_tabs { css }
import server/scenarios { anonymous, checkpoint }
import ./account { mailed_code, signed_in }
import ./desks { add_desks, seating }
import ./main { play }
import ./floor
import ./history { latest_deeds }
import ./people { add_person, find_person }
import ./reset

test "a planner sets up a new office by pasting from a spreadsheet" with scenarios, test_tabs {
  play(() => {
    admin = signed_in("admin")
    tab = admin.open_tab("/")
    tab.click("Paste a seating list")
    tab.type(
      "Rows",
      "Name\tDesk\tArea\tManager\nLee, Ann\tN1\tNorth\tmax\n\tN2\tNorth\n\tN3\tNorth\n\nMax\n",
    )
    tab.click("Add them all")
    expect tab.has_text(css(".toasts"), "Added 3 desks and 2 people.")
      and seating(admin) == "N1 Lee, Ann"
    tab.click("People")
    expect tab.texts(css("td.manager")) == ["None yet", "Max", "None yet"]
    expect tab.texts(css("td.seat")) == ["", "N1", ""]
  })
}

test "one mistake stops the whole list, and its line is named" with scenarios {
  play(() => {
    admin = signed_in("admin")
    mistakes: [(Str, Str)] = [
      ("n1,North,Bo", "There's already a desk called n1."),
      ("N2,North,Ann", "Someone else has that name. Add an initial to tell them apart."),
      ("N2,,Bo", "A desk needs an area, of up to 60 characters."),
      ("N2,North,Bo,Cy", "Nobody is called Cy."),
      ("N2,North,Bo,Bo", "Nobody can be their own manager."),
      ("N2,North,Lee,Bo,Ann", "There are more cells than headings."),
      ("N2,\"North", open_quote_mistake),
    ]
    for (row, message) in mistakes {
      expect admin.send(
        Server.spreadsheet.load("Desk,Area,Name,Manager\nN1,North,Ann\n{row}")
      ) fails e and e.message == "Line 3: {message}"
    }

    expect admin.send(Server.spreadsheet.load("N1,North,Ann")) fails e
      and e.message.contains("The headings")
    expect admin.send(Server.floor.plan()).is_empty() and admin.send(Server.people.list()).size == 1
  })
}

test "those with an address are invited, unless the list has a mistake" with scenarios {
  play(() => {
    (admin, since) = (signed_in("admin"), checkpoint())
    rows = "Name,Email\nAnn,ann@example.com\nBo,"
    for address in ["bo at home", "admin@example.com", "ann@example.com"] {
      expect admin.send(Server.spreadsheet.load(rows + address)) fails e
        and e.message.starts_with("Line 3: ")
    }

    scenarios.wait(10s)
    expect since.outgoing_calls("MAIL ann@example.com").is_empty()
    _ = admin.send(Server.spreadsheet.load(rows))
    anonymous().send(Server.reset.set_password(mailed_code("ann", since), "a-password"))
    me = signed_in("ann").send(Server.account.me())
    expect me.name == "Ann" and not me.is_planner
  })
}

test "a row that has lost its name doesn't list that person's desk as empty" with scenarios {
  play(() => {
    pasting = Server.spreadsheet.load("Desk,Area,Name,Email\nN1,North,,ann@example.com")
    expect signed_in("admin").send(pasting) fails e
      and e.message == "Line 2: A row with a manager or an email address needs a name."
  })
}

test "whichever cells are blank, a row is saved as it was pasted, or refused" with scenarios {
  set_time_limit(2m)
  (label, area, name) = (each("", "N1"), each("", "North"), each("", "Ann"))
  (team, manager, email) = (each("", "Design"), each("", "Admin"), each("", "ann@example.com"))
  play(() => {
    (admin, row) = (signed_in("admin"), [label, area, name, team, manager, email].join(","))
    _ = admin.send(Server.spreadsheet.load("Desk,Area,Name,Team,Manager,Email\n{row}")) catch e {
      is_desk_whole = label == "" or area != ""
      is_empty_desk = label != "" and manager == "" and email == ""
      expect e.message.starts_with("Line 2: ")
      expect row != ",,,,," and not (is_desk_whole and (name != "" or is_empty_desk))
      return
    }

    desk = admin.send(Server.floor.plan()).first()
    person = admin.send(Server.people.list()).get(1)
    login = admin.send(Server.logins.list()).get(1)
    expect row == ",,,,," or desk is not none or person is not none
    expect (desk?.label else "") == label and (person?.details.name else "") == name
    expect (person?.manager else "") == manager and (login?.email else "") == email

    // A list may give an area to someone with no desk, or a team to an empty desk.
    if desk is some(saved) {
      expect saved.area == area and (saved.occupant?.name else "") == name
    }

    if person is some(saved) { expect saved.details.team == team }
  })
}

test "a name may have a nickname in quotes" with scenarios {
  (name, separator) = (each(`Robert "Bo" Lee`, `"Bo" Lee`), each("\t", ","))
  play(() => {
    admin = signed_in("admin")
    _ = admin.send(
      Server.spreadsheet.load("Desk,Name,Area\nN1,{name},North".replace(",", separator))
    )
    expect seating(admin) == "N1 {name}"
  })
}

test "names and labels that differ only in their spaces are the same, typed or pasted"
    with scenarios {
  (first, second) = (each(" ", "  ", "\u{a0}"), each(" ", "  ", "\u{a0}", "\t", "\n"))
  play(() => {
    admin = signed_in("admin")
    add_desks(admin, "N{first}1", 1)
    _ = add_person(admin, "Ann{first}Lee")
    expect add_desks(admin, "N{second}1", 1) fails e and e.message.contains("already a desk")
    expect add_person(admin, "Ann{second}Lee") fails e and e.message.contains("has that name")

    headings = "Desk,Area,Name,Manager\n"
    pasting = Server.spreadsheet.load("{headings}\"N{second}1\",North")
    if second == "\n" {
      expect admin.send(pasting) fails e and e.message == "Line 2: {open_quote_mistake}"
      return
    }

    expect admin.send(pasting) fails e and e.message.contains("already a desk")
    _ = admin.send(Server.spreadsheet.load("{headings},,\"Bo{second}Ito\",\"Ann{second}Lee\""))
    expect find_person(admin, "Bo Ito").manager == "Ann Lee"
  })
}

// ## Quotes

const dittos = """
  Desk,Area,Name
  E1,North,Di
  E2,",Ed
  E3,",Fay
  E4,South,Gus
  """

const ditto_mistake = `A cell is only a ditto mark ("). Write out what it stands for.`
const open_quote_mistake = "A quote isn't closed on this line. Each row has to be on one line."

test "a ditto mark, or a quote that's left open, is a mistake at its line" with scenarios {
  separator = each(",", "\t")
  play(() => {
    admin = signed_in("admin")
    mistakes: [(Str, Text)] = [
      (dittos, "Line 3: {ditto_mistake}"),
      ("Desk,Area,Name,Team\nE2,\",Ed,\"", "Line 2: {ditto_mistake}"),
      ("Desk\tArea\tName\nE2\t\"\tLi, Ed\nE3\tN\tLi, Al\nE4\tN\tLi, Bo", "Line 2: {ditto_mistake}"),
      ("Desk,Area,Name\nG1,North,\"Gil\nG2,North,Gwen\"", "Line 2: {open_quote_mistake}"),
    ]
    for (rows, message) in mistakes {
      expect admin.send(Server.spreadsheet.load(rows.replace(",", separator))) fails e
        and e.message == message
    }

    expect admin.send(Server.floor.plan()).is_empty() and admin.send(Server.people.list()).size == 1
    expect latest_deeds(admin).is_empty()
  })
}

test "a quoted name may have a comma" with scenarios {
  play(() => {
    admin = signed_in("admin")
    _ = admin.send(
      Server.spreadsheet.load("Desk,Area,Name\nJ1,North,\"Lee, Jo\"\nJ2,North,\"Bo\" Lee")
    )
    expect seating(admin) == `J1 Lee, Jo, J2 "Bo" Lee`
  })
}

// The ways that a cell may be written, each with what it means. Those that mean none are mistakes.
// X stands for a word that no other cell has, and a comma for the list's separator.
table Spelling   | written: Str | meaning: Str? {
  plain          | `X`          | `X`
  quoted         | `"X"`        | `X`
  with_separator | `"X,Jo"`     | `X,Jo`
  ends_with_one  | `"X,"`       | `X,`
  with_quotes    | `"X,"",Jo"`  | `X,",Jo`
  nickname       | `"Bo" X`     | `"Bo" X`
  three_quotes   | `"Bo" X"`    | `"Bo" X"`
  inches         | `X"`         | `X"`
  unclosed       | `"X`         | none
  ditto          | `"`          | none
  spaced_ditto   | `" `         | none
  indented_ditto | ` "`         | none
  exported_ditto | `""""`       | none
}

// `meant` has each row's desk, area, name and team.
data DrawnList { pasted: Text, meant: List<List<Text>> = [], spoiled_line: Int? = none }

fn draw_list(prefix: Str, edit dice: random.Rng) -> DrawnList {
  separator = [",", "\t", ";"][dice.below(3)]
  (ending, lines_per_row) = [("\n", 1), ("\r\n", 1), ("\r", 1), ("\n\n", 2)][dice.below(4)]
  sound = Spelling.all.filter(spelling => spelling.meaning is not none)
  var list = DrawnList { pasted: ["Desk", "Area", "Name", "Team"].join(separator) }
  for row in 1..=1 + dice.below(5) {
    label = "{prefix}-{row}"
    var written: List<Text> = [label], cells: List<Text> = [label], is_open = false
    for column in 0..3 {
      choices = if dice.below(4) == 0 { Spelling.all[..] } else { sound[..] }

      // A later quote on the same line would close the cell, which is then no mistake.
      spelling = if is_open { Spelling.plain } else { choices[dice.below(choices.size)] }
      is_open = is_open or spelling is :unclosed
      word = "{label}-{column}"
      written.push(spelling.written.replace("X", word).replace(",", separator))
      if spelling.meaning is some(meaning) {
        cells.push(meaning.replace("X", word).replace(",", separator).replace("\t", " ").trim())
      } else if list.spoiled_line is none {
        list.spoiled_line = 1 + row * lines_per_row
      }
    }

    list.pasted += "{ending}{written.join(separator)}"
    list.meant.push(cells)
  }

  list
}

test "each line is saved as one row with its own cells, or the first that's spoiled is named" (
  seed: u32,
) with scenarios {
  set_time_limit(2m)
  play(() => {
    admin = signed_in("admin")
    var dice = random.new(seed), expected = List<List<Text>>()
    for number in 0..50 {
      list = draw_list("D{number}", edit dice)
      pasting = Server.spreadsheet.load(list.pasted)
      if list.spoiled_line is some(line) {
        expect admin.send(pasting) fails e and e.message.starts_with("Line {line}: ")
      } else {
        _ = admin.send(pasting)
        expected += list.meant
      }
    }

    areas = Map.of(admin.send(Server.floor.plan()), desk => (Text(desk.label), Text(desk.area)))
    saved = admin.send(Server.people.list()).filter_map(person => {
      label = try person.desk
      [label, areas[label], Text(person.details.name), Text(person.details.team)].list()
    })

    expect saved.sorted() == expected.sorted() and areas.size == expected.size
  })
}
