import test_tabs { css }
import server/scenarios
import ./main { play }
import ./office {
  approve_for, ask_for, Office, open_office, refuse_for, request_of, withdraw_request,
}
import ./people { change_manager }

test "a manager approves one request, and refuses another with a reason" with scenarios, test_tabs {
  play(() => {
    Office { mia, ann, bo, .. } = open_office()
    ask_for(bo, "D5", reason: "Daylight")
    ask_for(ann, "D4")
    ask_for(mia, "D1")
    tab = mia.open_tab("/sign-offs")
    expect tab.texts(css(".waiting .name")) == ["Bo", "Ann"]
      and tab.texts(css("nav .badge")) == ["2"]
    expect tab.texts(css(".waiting .desk-tag")) == ["D2", "D5", "D1", "D4"]
    expect tab.has_text(css(".note"), "Daylight")

    tab.click("Approve Ann")
    expect tab.texts(css("nav .badge")) == ["1"]
    tab.click("Refuse Bo")
    tab.type("Tell them why", "Stay with the team")
    tab.click("Refuse the move")
    expect tab.is_visible("Nobody is waiting for you.")
    expect tab.texts(css(".decided .sign-off")) == ["Refused by Mia", "Approved by Mia"]
    expect bo.open_tab("/").has_text(css(".my-request"), "Stay with the team")
  })
}

test "only a person's own manager can decide, and not even an admin" with scenarios {
  play(() => {
    Office { admin, ann, bo, .. } = open_office()
    ask_for(ann, "D4")
    for other in [admin, copy ann, bo] {
      expect approve_for(other, ann) fails e and e.message == "Only Ann's manager can decide that."
      expect refuse_for(other, ann) fails e and e.kind is :forbidden
      expect other.send(Server.sign_offs.list()).is_empty()
    }
  })
}

test "an approval is only for the desk that the manager saw" with scenarios {
  play(() => {
    Office { mia, ann, .. } = open_office()
    ask_for(ann, "D4")
    approving = Server.sign_offs.approve(Seen.of(request_of(ann)))
    mia.send(approving)
    ask_for(ann, "D5")
    expect mia.send(approving) fails e and e.code == "changed_elsewhere"
    expect request_of(ann).stage is :pending
    withdraw_request(ann)
    expect mia.send(approving) fails e
      and e.message == "That request has been withdrawn or carried out."
  })
}

test "a refusal frees the desk, and can be reversed while nobody else has it" with scenarios {
  play(() => {
    Office { mia, ann, bo, .. } = open_office()
    ask_for(ann, "D4")
    refuse_for(mia, ann)
    ask_for(bo, "D4")
    expect approve_for(mia, ann) fails e and e.message == "D4 is already promised to Bo."
    withdraw_request(bo)
    approve_for(mia, ann)
    expect request_of(ann).stage is :approved
  })
}

test "only a planner cancels a request, and a manager can't bring it back" with scenarios {
  play(() => {
    Office { admin, mia, ann, bo, .. } = open_office()
    ask_for(ann, "D4")
    canceling = Server.sign_offs.cancel(Seen.of(request_of(ann)), "")
    expect mia.send(canceling) fails e and e.kind is :forbidden
    admin.send(canceling)
    expect approve_for(mia, ann) fails e and e.message == "A planner has canceled that request."
    ask_for(bo, "D4")
  })
}

test "a new manager has to approve afresh, and the old one no longer can" with scenarios {
  play(() => {
    Office { admin, mia, ann, bo, .. } = open_office()
    ask_for(ann, "D4")
    approve_for(mia, ann)
    change_manager(admin, "Ann", "Mia")
    expect request_of(ann).stage is :approved
    change_manager(admin, "Ann", "Bo")
    expect request_of(ann).stage is :pending and request_of(ann).decider == "Bo"
    expect approve_for(mia, ann) fails e and e.kind is :forbidden
    approve_for(bo, ann)
  })
}

test "a manager's list takes under 1,000 bytes a person, even for a large circle" with scenarios {
  set_time_limit(2m)
  play(() => {
    here = open_office()
    _ = here.add_circle("A", 60)
    expect here.mia.post_call(Server.sign_offs.list()).body.size < 60_000
  })
}

test "a manager sees the ten nearest dependents, and all of them are emailed"
    with scenarios, test_tabs {
  (size, ending) = each((11, "A9, and Person-at-desk-A10."), (12, "A10, and everyone behind them."))
  play(() => {
    here = open_office()
    people = here.add_circle("A", size)
    since = scenarios.checkpoint()
    refuse_for(here.mia, people[0])
    impact = here.mia.open_tab("/sign-offs").texts(css(".decided .impact")).join("")
    expect impact.starts_with("This strands Person-at-desk-A1, ") and impact.ends_with(ending)
    scenarios.wait(1m)
    expect since.outgoing_calls("MAIL").count(sent => sent.body.contains("stranded")) == size - 1
  })
}
