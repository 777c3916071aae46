import calls { Seen }
import random
import test_tabs { css }
import server/scenarios { becomes_true, TestClient }
import ./account { signed_in }
import ./desks { add_desks, seat_at }
import ./logins { account_of, invited, Login }
import ./main { play }
import ./office { Office, open_office, tick }
import ./people { add_person, change_manager, find_person, ListedPerson }
import ./roles { Role }
import ./spreadsheet

test "the history says who did what, newest first, and can be searched" with scenarios, test_tabs {
  play(() => {
    here = open_office()
    _ = here.release("Ann D2, Bo D1")
    tick(here.ann, 1)
    change_manager(here.admin, "Cy", "Admin")
    tab = here.admin.open_tab("/moves")
    tab.click("History")
    deeds = css("tbody td:first-child")
    expect tab.texts(deeds)[..5] == [
      "Admin made Admin the manager of Cy.",
      "Ann marked step 1 of move 1 done.",
      "Pat released move 1.",
      "Mia approved Bo's request for D1.",
      "Bo asked for D1.",
    ]

    tab.type(css("input[type=search]"), "seated cy")
    expect becomes_true(5s, () => tab.texts(deeds) == ["Admin seated Cy at D3."])
    expect here.mia.send(Server.history.list(Query {})) fails e and e.kind is :forbidden
  })
}

// Returns the latest page of the history, newest first.
pub fn latest_deeds(planner: TestClient) -> List<Text> {
  planner.send(Server.history.list(Query {})).rows.map(event => event.text)
}

test "the history says who changed whose account" with scenarios {
  play(() => {
    Office { admin, pat, .. } = open_office()
    max_id = find_person(pat, "Max").id
    pat.send(Server.logins.set_disabled(account_of(pat, max_id), true))
    pat.send(Server.logins.set_disabled(account_of(pat, max_id), false))
    admin.send(Server.logins.set_role(account_of(admin, max_id), :planner))
    di_id = add_person(pat, "Di")
    pat.send(Server.logins.invite(di_id, "di@example.com", :employee))
    pat.send(Server.logins.withdraw(account_of(pat, di_id)))
    expect latest_deeds(pat)[..6] == [
      "Pat withdrew Di's invitation.",
      "Pat invited Di at di@example.com.",
      "Pat listed Di.",
      "Admin changed Max's role from employee to planner.",
      "Pat enabled Max's account.",
      "Pat disabled Max's account.",
    ]
  })
}

test "whichever call changes an account, the history has a line for just what changed" (seed: u32)
    with scenarios {
  set_time_limit(2m)
  play(() => {
    (admin, (pat, _)) = (signed_in("admin"), invited("Pat", :planner))
    id = add_person(admin, "Di")
    var dice = random.new(seed)
    for _ in 0..60 {
      (who, caller) = if dice.below(3) == 0 { ("Pat", pat) } else { ("Admin", admin) }
      (was, lines_before) = (login_of(admin, id), admin.send(Server.history.list(Query {})).total)
      _ = act_on_account(caller, id, edit dice) catch refusal {
        expect refusal.kind is :invalid | :forbidden
      }

      now = login_of(admin, id)
      added = latest_deeds(admin)[..admin.send(Server.history.list(Query {})).total - lines_before]
      expect added.filter(line => not line.starts_with("{who} invited Di at "))
        == account_changes(was, now).map(deed => Text("{who} {deed}."))
    }
  })
}

fn login_of(planner: TestClient, id: Str) -> Login? {
  planner.send(Server.logins.list()).first_where(login => login.person_id == id)
}

fn act_on_account(caller: TestClient, id: Str, edit dice: random.Rng) {
  role = Role.all[dice.below(Role.all.size)]
  match if login_of(caller, id) is none { 0 } else { dice.below(6) } {
    0 => caller.send(Server.logins.invite(id, "di@example.com", role))
    1 => caller.send(Server.logins.invite_again(account_of(caller, id)))
    2 => caller.send(Server.logins.withdraw(account_of(caller, id)))
    3 => caller.send(Server.logins.set_role(account_of(caller, id), role))
    else => caller.send(Server.logins.set_disabled(account_of(caller, id), dice.below(2) == 0))
  }
}

// Someone who has no account counts as an employee who isn't disabled.
fn account_changes(was: Login?, now: Login?) -> List<Text> {
  login = now else return if was is none { [] } else { ["withdrew Di's invitation"] }
  var deeds = List<Text>()
  role = was?.role else Role.employee
  if login.role != role {
    deeds.push("changed Di's role from {role.name} to {login.role.name}")
  }

  if login.is_disabled != (was?.is_disabled else false) {
    deeds.push("{if login.is_disabled { "disabled" } else { "enabled" }} Di's account")
  }

  deeds
}

test "the history says whom a pasted list added, where they sit and who manages them"
    with scenarios {
  play(() => {
    pat = open_office().pat
    earlier = latest_deeds(pat)
    rows = "Desk,Area,Name,Manager\nE1,North,Di,Pat\nE2,North,Ed,\n,,Fay,Mia"
    _ = pat.send(Server.spreadsheet.load(rows))
    expect latest_deeds(pat)[..8].reversed() == [
      "Pat pasted a list of 3 rows.",
      "Pat listed Di.",
      "Pat seated Di at E1.",
      "Pat listed Ed.",
      "Pat seated Ed at E2.",
      "Pat listed Fay.",
      "Pat made Pat the manager of Di.",
      "Pat made Mia the manager of Fay.",
    ]
    expect latest_deeds(pat)[8..13] == earlier[..5]
  })
}

test "however the lists are changed, the history has each new person, seat and manager" (seed: u32)
    with scenarios {
  set_time_limit(2m)
  play(() => {
    (admin, (pat, _)) = (signed_in("admin"), invited("Pat", :planner))
    add_desks(admin, "D0", 8)
    var dice = random.new(seed)
    for turn in 0..40 {
      (who, caller) = if dice.below(3) == 0 { ("Admin", admin) } else { ("Pat", pat) }
      was = admin.send(Server.people.list())
      lines_before = admin.send(Server.history.list(Query {})).total
      _ = change_the_lists(caller, turn, edit dice) catch refusal {
        expect refusal.kind is :invalid | :forbidden
      }

      added = latest_deeds(admin)[..admin.send(Server.history.list(Query {})).total - lines_before]
      changes = admin.send(Server.people.list()).flat_map(person => list_changes(was, person))
      expect added
          .filter(line => not line.contains(" pasted ") and not line.contains(" removed "))
          .sorted()
        == changes.map(deed => Text("{who} {deed}.")).sorted()
    }
  })
}

fn change_the_lists(caller: TestClient, turn: Int, edit dice: random.Rng) {
  everyone = caller.send(Server.people.list())
  (one, other) = (everyone[dice.below(everyone.size)], everyone[dice.below(everyone.size)])
  match dice.below(7) {
    0 => _ = add_person(caller, "New {turn}", if dice.below(2) == 0 { other.id } else { none })
    1 => seat_at(caller, one.details.name, "D{dice.below(8)}")
    2 => change_manager(caller, one.details.name, other.details.name)
    3 if one.details.name != "Pat" => caller.send(Server.people.remove(Seen.of(one)))
    else => {
      // A manager may be in the same list, or be spelled in another case.
      managers: List<Text> = ["", other.details.name.lower_ascii(), "New {turn}-2"]
      var rows = Text("Desk,Area,Name,Manager")
      for row in 0..3 {
        (label, name) = ("E{turn}-{row}", "New {turn}-{row}")
        rows += match dice.below(4) {
          0 => "\n{label},North"
          1 => "\n,,{name},{managers[dice.below(3)]}"
          else => "\n{label},North,{name},{managers[dice.below(3)]}"
        }
      }

      _ = caller.send(Server.spreadsheet.load(rows))
    }
  }
}

fn list_changes(everyone_before: [ListedPerson], now: ListedPerson) -> List<Text> {
  (was, name) = (everyone_before.first_where(it => it.id == now.id), now.details.name)
  var deeds = List<Text>()
  if was is none { deeds.push("listed {name}") }
  if now.desk is some(label) and was?.desk != label { deeds.push("seated {name} at {label}") }
  if now.manager is some(manager) and was?.manager != manager {
    deeds.push("made {manager} the manager of {name}")
  }

  deeds
}
