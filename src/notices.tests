import calls { Seen }
import random
import extra/data_table { Query }
import server/scenarios { Checkpoint, PeerResponse, checkpoint, last_as_reply, set_peer, wait }
import ./main { play }
import ./office {
  approve_for, ask_for, cancel_for, Office, open_office, refuse_for, releasing, request_of,
}
import ./people { change_manager, edit_person, find_person }
import ./moves
import ./logins { account_of }
import ./history { latest_deeds }
import ./sign_offs

// If the relay fails before it confirms an email, that's sent again under the same id. Like a
// mailbox, this hides the repeat.
pub fn news_for(since: Checkpoint, name: Str) -> List<Text> {
  var received = List<(Text, Text)>()
  for sent in since.outgoing_calls("MAIL {name}@example.com") {
    email = (sent.header("message-id"), Text(sent.body.lines()[0]))
    expect not email.0.is_empty()
    if received.last() != email { received.push(email) }
  }

  received.map(((_, news)) => news)
}

fn latest_news(since: Checkpoint, name: Str) -> Text? {
  wait(10s)
  news_for(since, name).last()
}

test "a manager hears of a request, and its person of what becomes of it" with scenarios {
  play(() => {
    (here, since) = (open_office(), checkpoint())
    ask_for(here.ann, "D4")
    expect latest_news(since, "mia") == "Ann has asked for D4, and needs your sign-off."
    approve_for(here.mia, here.ann)
    expect latest_news(since, "ann") == "Your request for D4 has been approved."
    _ = here.admin.send(releasing(here.ann))
    expect latest_news(since, "ann") == "Your move has been released, for 2027-03-05."
    here.admin.send(Server.moves.call_off(1))
    expect latest_news(since, "ann") == "Your move on 2027-03-05 has been called off."
    expect latest_news(since, "bo") is none
  })
}

test "a refusal is told to its person and to those whom it strands" with scenarios {
  play(() => {
    here = open_office()
    here.agree_on("Ann D2, Bo D3, Cy D4")
    wait(10s)
    since = checkpoint()
    refuse_for(here.mia, here.bo)
    expect latest_news(since, "bo") == "Your request for D3 has been turned down."
    expect latest_news(since, "ann") == "Your move is stranded, since Bo's has been turned down."
    expect latest_news(since, "cy") is none
  })
}

const needs_new_sign_off =
  "Your request for D4 needs a new sign-off, since your manager has changed."

test "a new manager hears of each waiting request, and a person that their approval has gone"
    with scenarios {
  play(() => {
    Office { admin, mia, ann, bo, .. } = open_office()
    ask_for(ann, "D4")
    approve_for(mia, ann)
    ask_for(bo, "D5")
    wait(10s)
    since = checkpoint()
    change_manager(admin, "Ann", "Max")
    change_manager(admin, "Bo", "Max")
    wait(10s)
    expect news_for(since, "max") == [
      "Ann has asked for D4, and needs your sign-off.",
      "Bo has asked for D5, and needs your sign-off.",
    ]
    expect news_for(since, "ann") == [needs_new_sign_off]
    expect since.outgoing_calls("MAIL").size == 3
  })
}

test "one edit of a name and a manager is recorded and emailed under the new name" with scenarios {
  play(() => {
    here = open_office()
    here.agree_on("Ann D4")
    wait(10s)
    (since, max_id) = (checkpoint(), find_person(here.admin, "Max").id)
    edit_person(here.admin, "Ann", details => {
      (details.name, details.manager_id) = ("Anna", max_id)
    })

    wait(10s)
    expect latest_deeds(here.admin)[..2].reversed()
      == ["Admin renamed Ann to Anna.", "Admin made Max the manager of Anna."]
    expect news_for(since, "max") == ["Anna has asked for D4, and needs your sign-off."]
    expect news_for(since, "ann") == [needs_new_sign_off]
  })
}

test "nobody hears of a released move's new manager until it's called off" with scenarios {
  play(() => {
    Office { admin, mia, pat, ann, .. } = open_office()
    ask_for(ann, "D4")
    approve_for(mia, ann)
    number = pat.send(releasing(ann))
    wait(10s)
    since = checkpoint()
    change_manager(admin, "Ann", "Max")
    wait(10s)
    expect since.outgoing_calls("MAIL").is_empty()

    pat.send(Server.moves.call_off(number))
    wait(10s)
    expect news_for(since, "max") == ["Ann has asked for D4, and needs your sign-off."]
    expect news_for(since, "ann")
      == ["Your move on 2027-03-05 has been called off.", needs_new_sign_off]
  })
}

type Turn =
  | ask
  | approve
  | refuse
  | cancel
  | release
  | call_off
  | new_team
  | new_manager
  | no_manager

test "a manager hears once of each request that comes to wait for them, however it does" (seed: u32)
    with scenarios {
  set_time_limit(2m)
  play(() => {
    here = open_office()
    ask_for(here.ann, "D4")
    var dice = random.new(seed)

    // Chance alone would seldom get as far as a release.
    turns = Turn.all[..] + [Turn.approve, :approve, :release, :release, :new_manager]
    for _ in 0..80 {
      wait(5s)
      (was, since) = (request_of(here.ann), checkpoint())
      take_turn(here, turns[dice.below(turns.size)], edit dice) catch refusal {
        expect refusal.kind is :invalid | :forbidden
      }

      wait(5s)
      now = request_of(here.ann)
      is_newly_waiting = now.stage is :pending and now != was
      asking = "Ann has asked for {now.to.name}, and needs your sign-off."
      for name in ["Mia", "Max"] {
        news = news_for(since, name.lower_ascii())
        expect news.size == Int(is_newly_waiting and now.decider == name)
        expect news.all(it => it == asking)
      }

      has_lost_approval = was.stage is :approved | :released
        and now.stage is :pending
        and now.asked_at == was.asked_at
      expect news_for(since, "ann").count(it => it.contains("needs a new sign-off"))
        == Int(has_lost_approval)
    }
  })
}

fn take_turn(here: Office, turn: Turn, edit dice: random.Rng) {
  Office { admin, mia, max, ann, .. } = here
  manager = if find_person(admin, "Ann").manager == "Mia" { mia } else { max }
  match turn {
    :ask => ask_for(ann, ["D4", "D5"][dice.below(2)])
    :approve => approve_for(manager, ann)
    :refuse => refuse_for(manager, ann)
    :cancel => cancel_for(admin, ann)
    :release => if request_of(ann).stage is :approved { _ = admin.send(releasing(ann)) }
    :call_off => if ann.send(Server.moves.mine()) is some(move) {
      admin.send(Server.moves.call_off(move.number))
    }
    :new_team => edit_person(admin, "Ann", details => { details.team = "Team {dice.below(9)}" })
    :new_manager => change_manager(admin, "Ann", ["Mia", "Max"][dice.below(2)])
    :no_manager => change_manager(admin, "Ann", none)
  }
}

test "someone whose account is disabled gets no news" with scenarios {
  play(() => {
    (here, since) = (open_office(), checkpoint())
    here.admin.send(
      Server.logins.set_disabled(account_of(here.admin, find_person(here.admin, "Mia").id), true)
    )
    ask_for(here.ann, "D4")
    expect latest_news(since, "mia") is none
  })
}

test "neither an email nor the history has a request's notes" with scenarios {
  play(() => {
    (here, since) = (open_office(), checkpoint())
    here.agree_on("Ann D2")
    ask_for(here.bo, "D4", reason: "a private reason")
    here.mia.send(Server.sign_offs.refuse(Seen.of(request_of(here.bo)), "a private answer"))
    here.admin.send(Server.sign_offs.cancel(Seen.of(request_of(here.bo)), "a private remark"))
    wait(30s)

    sent = since.outgoing_calls("MAIL")
    expect sent.size == 7
    for count in 1..=sent.size { expect not last_as_reply(sent[..count]).contains("private") }

    events = here.admin.post_call(Server.history.list(Query {}))
    expect events.contains("canceled Bo") and not events.contains("private")
  })
}

test "a release that the relay missed isn't announced after its move is called off" with scenarios {
  play(() => {
    here = open_office()
    here.agree_on("Ann D4")
    wait(10s)
    since = checkpoint()
    set_peer("smtp", :down)
    number = here.admin.send(releasing(here.ann))
    wait(10m)
    set_peer("smtp", :ok)
    here.admin.send(Server.moves.call_off(number))
    wait(30m)
    expect latest_news(since, "ann") == "Your move on 2027-03-05 has been called off."
  })
}

const relay_states: [PeerResponse] = [:ok, :down, :slow(3s)]
const pauses: [Duration] = [0s, 2s, 1m, 12m]

test "whenever the relay fails, a person gets all of their news in the order that it happened" (
  seed: u32,
) with scenarios {
  set_time_limit(2m)
  play(() => {
    (here, since) = (open_office(), checkpoint())
    ask_for(here.ann, "D4")
    var dice = random.new(seed)
    for event in 0..5 {
      set_peer("smtp", relay_states[dice.below(relay_states.size)], optional: true)
      match event {
        0 => approve_for(here.mia, here.ann)
        1 => _ = here.admin.send(releasing(here.ann))
        2 => here.admin.send(Server.moves.call_off(1))
        3 => refuse_for(here.mia, here.ann)
        else => approve_for(here.mia, here.ann)
      }

      wait(pauses[dice.below(pauses.size)])
    }

    set_peer("smtp", :ok, optional: true)
    wait(1h)
    expect news_for(since, "ann") == [
      "Your request for D4 has been approved.",
      "Your move has been released, for 2027-03-05.",
      "Your move on 2027-03-05 has been called off.",
      "Your request for D4 has been turned down.",
      "Your request for D4 has been approved.",
    ]
  })
}

test "news that's waiting outlasts a restart, and an email ahead of it that's given up"
    with scenarios {
  set_time_limit(2m)
  play(() => {
    (here, since) = (open_office(), checkpoint())
    set_peer("smtp", :down)
    here.agree_on("Ann D4")
    wait(70h)
    refuse_for(here.mia, here.ann)
    scenarios.kill()
    scenarios.start([])
    wait(5h)
    set_peer("smtp", :ok)
    wait(1h)
    expect news_for(since, "ann") == ["Your request for D4 has been turned down."]
    expect since.was_logged("gave up on an email")
  })
}
