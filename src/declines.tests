import calls { Seen }
import server/scenarios { TestClient }
import ./main { play }
import ./office {
  ask_for, decline_offer, offer_to, Office, open_office, refuse_for, withdraw_offer,
  withdraw_request,
}
import ./people { find_person }
import ./requests

fn listed(planner: TestClient) -> List<Text> {
  planner.send(Server.declines.list())
    .map(it => "{it.person.name} {it.to.name} from {it.offered_by}: {it.reason}")
}

test "a decline's reason is for its person, their manager and the planners" with scenarios {
  play(() => {
    Office { mia, pat, ann, bo, .. } = open_office()
    offer_to(pat, "Ann", "D4")
    ask_for(bo, "D1")
    decline_offer(ann, " Too near the door ")
    expect listed(pat) == ["Ann D4 from Pat: Too near the door"]
    expect ann.send(Server.declines.mine())?.reason == "Too near the door"
    expect mia.send(Server.declines.of_reports()).map(it => it.reason) == ["Too near the door"]
    expect bo.send(Server.declines.mine()) is none
    expect bo.send(Server.declines.of_reports()).is_empty()
    expect bo.send(Server.declines.list()) fails e and e.kind is :forbidden
  })
}

test "a decline is listed until its person's next offer or request" with scenarios {
  play(() => {
    Office { mia, pat, ann, bo, cy, .. } = open_office()
    ask_for(ann, "D5", reason: "Daylight")
    refuse_for(mia, ann)
    for (name, person) in [("Ann", ann), ("Bo", bo), ("Cy", cy)] {
      offer_to(pat, name, "D4")
      decline_offer(person)
      scenarios.wait(1s)
    }

    expect ann.send(Server.requests.mine()).asked?.reason == "Daylight"
    withdraw_request(ann)
    expect listed(pat) == ["Cy D4 from Pat: ", "Bo D4 from Pat: ", "Ann D4 from Pat: "]
    offer_to(pat, "Ann", "D4")
    withdraw_offer(pat, ann)
    ask_for(bo, "D5")
    expect listed(pat) == ["Cy D4 from Pat: "]
    pat.send(Server.people.remove(Seen.of(find_person(pat, "Cy"))))
    expect scenarios.stored_rows("declines").is_empty()
  })
}
