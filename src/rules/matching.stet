// The rules on the match: when it runs, what it gives, and what it settles.
part of state

fn match_rules(before: State, after: State, edit tx: Tx) {
  // It's proved below, but only of a state that's valid.
  nothing_is_early = match_comes_first(before, after)
  tx.guard_rule("nothing is given out before the match", nothing_is_early)

  // What's proved in its place is `is_fair_match`, below.
  tx.guard_rule(
    "the match places each child as its results say, at one of their choices",
    match_gives_its_results(before, after),
  )

  run_once =
    tx.keeps_rule("the match is run once, after the deadline", match_is_final(before, after, tx))
  proved require run_once

  inputs_settled = tx.keeps_rule(
    "applicants' homes and all claims are settled by the match",
    facts_are_settled(before, after),
  )
  proved require inputs_settled

  if not tx.skips_proof {
    proved require if before.is_valid() { nothing_is_early }
    proved require if before.is_valid() and after.is_matched() and not before.is_matched() {
      fairness.is_fair_match(before, after)
    }

    proved require if after.is_matched() { fairness.keeps_applicants_homes(before, after) }
    proved require fairness.corrections_move_nobody(before, after)
  }
}

fn match_comes_first(before: State, after: State) -> Bool {
  if before.is_matched() { return true }
  places_nobody =
    is_unchanged(before.places, after.places) and is_unchanged(before.results, after.results)
  (after.is_matched() or places_nobody)
    and is_unchanged(before.extra_seats, after.extra_seats)
    and is_unchanged(before.appeals, after.appeals)
    and is_unchanged(before.done_waiting, after.done_waiting)
}

fn match_gives_its_results(before: State, after: State) -> Bool {
  if before.is_matched() { return true }
  after.places.all_changes(before.places, (child, _, now) => {
    place = now else return false
    place.means is :by_match
      and after.results.get(child) == some(place.school)
      and before.ranking_of(child).has(place.school)
  })
    and after.results.all_changes(before.results, (child, _, school) => {
      after.places.get(child)?.school == school
    })
}

fn match_is_final(before: State, after: State, tx: Tx) -> Bool {
  if before.is_matched() {
    return after.round == before.round and is_unchanged(before.results, after.results)
  }

  not after.is_matched() or before.is_closed(tx.now)
}

// This asks about `after`, so that it covers the match's own change too.
fn facts_are_settled(before: State, after: State) -> Bool {
  if not after.is_matched() { return true }
  (before.is_matched() or not before.has_pending_claims())
    and is_unchanged(before.claims, after.claims)
    and after.families.all_changes(before.families, (family, was, now) => {
      was is none or was?.home == now?.home or not before.has_applied(family)
    })
}
