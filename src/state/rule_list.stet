// The rules that every change has to follow, which rules.stet spells out. A change that breaks one
// saves nothing.
//
// `keeps_rule` checks a rule, and the `proved require` after it shows that no mutation can break
// it, whatever rows it starts from. Four rules only hold from rows that are sound, as
// soundness.stet defines that. For instance, a move's last tick would delete an offer if someone in
// the move could have one. So `guard_rule` checks those, and they're proved at the end of `rules`.
part of state

pub State is saved_state.Stored {
  keeps_members = true
  keeps_jobs = true
  staff_role = Role.planner.rank()

  fn rules(before: State, after: State, edit tx: saved_state.Tx) {
    is_planner = tx.role >= Role.planner.rank()

    // ## People and desks

    kept_lists = tx.keeps_rule(
      "only a planner changes the lists of people and desks",
      is_planner or (rules.same_people(before, after) and rules.same_desks(before, after)),
    )
    proved require kept_lists

    kept_managing = tx.keeps_rule(
      "only an admin changes who manages someone who is listed",
      tx.role >= Role.admin.rank() or rules.same_managers(before, after),
    )
    proved require kept_managing

    kept_seats =
      tx.keeps_rule("nobody is put at an occupied desk", rules.nobody_is_displaced(before, after))
    proved require kept_seats

    kept_moving = tx.keeps_rule(
      "people only change desks by their own step",
      is_planner or rules.seating_follows_own_step(before, after, tx.user_id),
    )
    proved require kept_moving

    // ## Requests and offers

    kept_asking = tx.keeps_rule(
      "nobody asks for someone else",
      rules.people_ask_for_themselves(before, after, tx.user_id),
    )
    proved require kept_asking

    kept_withdrawing = tx.keeps_rule(
      "nobody withdraws for someone else",
      rules.people_withdraw_for_themselves(before, after, tx.user_id),
    )
    proved require kept_withdrawing

    kept_offering = is_planner or rules.only_own_offer_is_answered(before, after, tx.user_id)
    tx.guard_rule("only a planner makes or withdraws an offer", kept_offering)

    kept_accepting = rules.offers_leave_requests_alone(before, after, tx.user_id)
    tx.guard_rule("an offer only changes a request if its person accepts it", kept_accepting)

    kept_declining = tx.keeps_rule(
      "nobody declines for someone else",
      rules.people_decline_for_themselves(before, after, tx.user_id),
    )
    proved require kept_declining

    // ## Decisions

    kept_deciding = tx.keeps_rule(
      "only a person's manager approves or refuses",
      rules.managers_decide(before, after, tx.user_id),
    )
    proved require kept_deciding

    kept_decisions = tx.keeps_rule(
      "nobody else reopens a request",
      rules.decisions_stand(before, after, tx.user_id),
    )
    proved require kept_decisions

    kept_turn_downs = tx.keeps_rule(
      "a turn-down lasts until there's a new occupant or an approval",
      rules.turn_downs_are_remembered(before, after),
    )
    proved require kept_turn_downs

    kept_ready = tx.keeps_rule(
      "asking again after a turn-down doesn't hold up a ready group",
      rules.ready_groups_are_left_alone(before, after),
    )
    proved require kept_ready

    kept_canceling = tx.keeps_rule(
      "only a planner cancels a request",
      is_planner or rules.nothing_is_canceled(before, after),
    )
    proved require kept_canceling

    // ## Moves

    kept_releasing = tx.keeps_rule(
      "only a planner releases a move or calls it off",
      rules.planners_release(before, after, is_planner),
    )
    proved require kept_releasing

    kept_steps = tx.keeps_rule(
      "released steps never change, and are done one at a time",
      rules.steps_are_fixed(before, after),
    )
    proved require kept_steps

    kept_ticking = tx.keeps_rule(
      "only a step's own person or a planner ticks it off or undoes it",
      is_planner or rules.people_tick_their_own_steps(before, after, tx.user_id),
    )
    proved require kept_ticking

    kept_sign_offs = tx.keeps_rule(
      "nobody is released without their manager's approval",
      rules.releases_are_signed_off(before, after),
    )
    proved require kept_sign_offs

    tx.guard_rule("a group is released whole", rules.releases_are_whole(before, after))

    kept_past = tx.keeps_rule(
      "a finished move keeps its requests as they were",
      rules.past_requests_are_copies(before, after),
    )
    proved require kept_past

    have_all_arrived = rules.moves_end_as_asked(before, after)
    tx.guard_rule("a move ends with everyone at the desk that they asked for", have_all_arrived)

    // ## The history

    kept_history = tx.keeps_rule(
      "the history is never rewritten",
      after.history.all_old_rows(before.history, _ => false),
    )
    proved require kept_history

    // ## Proofs that start from sound rows

    // The first shows that the rows stay sound, and the others stand for the four uses of
    // `guard_rule` above. None rests on a guard, so the mutations themselves have to keep them.
    if not tx.skips_proof {
      proved require if soundness.is_sound(before) { soundness.is_sound(after) }
      proved require if soundness.is_sound(before) { have_all_arrived }
      proved require if soundness.is_sound(before) { kept_offering }
      proved require if soundness.is_sound(before) { kept_accepting }
      proved require if soundness.is_sound(before) {
        soundness.releases_only_whole_groups(before, after)
      }
    }
  }

  // These also run after every change, and a new release checks them on the rows that it finds.
  fn invariants(before: State, after: State, edit checks: saved_state.Checks) {
    kept_managers = checks.keeps_rule(
      "nobody is their own manager",
      rules.nobody_manages_themselves(before, after),
    )
    proved require kept_managers

    kept_promises = checks.keeps_rule(
      "two people are never promised the same desk",
      rules.desks_are_promised_once(before, after),
    )
    proved require kept_promises

    // These two are only guards. Sound rows, which are proved, say the same.
    checks.guard_rule(
      "every step that's left can be done",
      rules.remaining_steps_can_be_done(after),
    )
    checks.guard_rule(
      "steps lead to the desks that were approved",
      rules.steps_keep_promises(after),
    )

    // Every change is proved to keep the rows sound, so they're only walked at a start, when
    // `before` is empty.
    if before.people.size() == 0 { start_check.guard(after, edit checks) }
    proved require if soundness.is_sound(before) and checks.have_passed() {
      soundness.is_sound(after)
    }
  }
}
