// The order of a school's waiting list, and a child's position on it.
part proofs/waiting_order

import ./fairness { Id }
import ./lottery
import ./scoring { facts_about, in_lottery_order, score_of, score_with, scores_decide, verified_at }
import ./state { Policy, State }

// The children who are waiting for a school: those who ranked it, and then those who chose it late,
// each with the highest priority first.
pub fn waiting_list(state: State, school: Str) -> List<Text> {
  claim every child in result { fairness.is_waiting(state, child, school) }
  claim every child: Text {
    if fairness.is_waiting(state, child, school) { result.has(child) }
  }

  // Nobody is on it twice, which would push back the positions of those behind them.
  claim every child in result { result.count(each => each == child) == 1 }

  claim every j in 0..result.size {
    every i in 0..=j {
      not fairness.stands_ahead(state, school, result[j], result[i])
    }
  }

  on_time = waiting_on_time(state, school)
  late = waiting_late(state, school)
  if on_time.is_empty() and late.is_empty() { return [] }

  policy = state.schools.get(school)?.policy else panic("only a school with a policy can be ranked")
  first = in_priority_order(state, school, policy, on_time)
  rest = in_priority_order(state, school, policy, late)
  proof groups_have_no_repeats(state, school, first, rest)
  first + rest
}

fn waiting_on_time(state: State, school: Str) -> List<Text> {
  claim has_no_repeats(result)
  claim every child: Text {
    result.has(child)
      == (fairness.is_ranked(state, child, school) and fairness.is_waiting(state, child, school))
  }

  applicants = state.rankings.all_with_key(it => it.school, school).keys()
  applicants.filter(child => state.is_waiting(child, school))
}

// The routes keep a ranked school out of the late choices, but a proof can't assume that.
fn waiting_late(state: State, school: Str) -> List<Text> {
  claim has_no_repeats(result)
  claim every child: Text {
    result.has(child)
      == (not fairness.is_ranked(state, child, school)
        and fairness.is_waiting(state, child, school))
  }

  choosers = state.late_choices.all_with_key(it => it.school, school).keys()
  choosers.filter(child => not state.is_ranked(child, school) and state.is_waiting(child, school))
}

fn in_priority_order(state: State, school: Str, policy: Policy, children: [Text]) -> List<Text> {
  proved require state.schools.row(school)?.policy == some(policy)
  claim is_permutation(result, children)
  claim every j in 0..result.size {
    every i in 0..=j { not fairness.outranks(state, school, result[j], result[i]) }
  }

  scored = in_lottery_order(state, children)
    .map(child => (facts_about(state, child).score_at(school, policy), copy child))
  prove every j in 0..scored.size {
    every i in 0..j { not fairness.wins_lottery(state, scored[j].1, scored[i].1) }
  }

  // The sort is stable, so the lottery breaks its ties.
  sorted = scored.sorted_by(((score, _)) => score)
  prove every (score, child) in sorted { score == score_of(state, child, school, policy) }

  prove every j in 0..sorted.size {
    every i in 0..=j {
      not fairness.outranks(state, school, sorted[j].1, sorted[i].1)
    }
  } by {
    scores_decide(state, school, policy, sorted[j].1, sorted[i].1)
  }

  sorted.map(((_, child)) => copy child)
}

// A child's position on a school's waiting list, from 1, or none if they aren't on it.
pub fn position(state: State, school: Str, child: Str) -> Int? {
  claim result
    == if fairness.is_waiting(state, child, school) {
      some(waiting_ahead(state, school, child).size + 1)
    } else {
      none
    }

  if not state.is_waiting(child, school) { return none }
  waiting_ahead(state, school, child).size + 1
}

spec fn is_ahead(state: State, school: Id, other: Id, child: Id) -> Bool {
  fairness.is_waiting(state, other, school) and fairness.stands_ahead(state, school, other, child)
}

// The waiting children who stand ahead of this one. It sorts nothing, and reads the tables in the
// order of their ids, which is several times as fast as putting the list in order.
fn waiting_ahead(state: State, school: Str, child: Str) -> List<Text> {
  claim every other: Text { result.has(other) == is_ahead(state, school, other, child) }
  claim every other in result { result.count(each => each == other) == 1 }

  if state.is_ranked(child, school) {
    applicants = state.rankings.all_with_key(it => it.school, school).keys()
    return waiting_with_priority(state, school, child, applicants)
  }

  on_time = waiting_on_time(state, school)
  late = waiting_with_priority(state, school, child, waiting_late(state, school))
  proof groups_have_no_repeats(state, school, on_time, late)
  on_time + late
}

spec fn waits_and_outranks(state: State, school: Id, other: Id, child: Id) -> Bool {
  fairness.is_waiting(state, other, school) and fairness.outranks(state, school, other, child)
}

// Those of `rivals` who are waiting, and have priority over this child.
fn waiting_with_priority(state: State, school: Str, child: Str, rivals: [Text]) -> List<Text> {
  proved require has_no_repeats(rivals)
  claim has_no_repeats(result)
  claim every other: Text {
    result.has(other) == (rivals.has(other) and waits_and_outranks(state, school, other, child))
  }

  policy = state.schools.get(school)?.policy else panic("only a school with a policy can be ranked")
  seed = state.round?.lottery_seed else panic("the seed is drawn when the deadline is set")
  verified = verified_at(state, school)
  score = score_with(verified, state, child, school, policy)
  ticket = lottery.ticket(seed, child)
  var ahead = List<Text>()
  for at, other in rivals {
    invariant every each: Text {
      ahead.has(each) == (rivals[..at].has(each) and waits_and_outranks(state, school, each, child))
    }

    invariant has_no_repeats(ahead)

    proof scores_decide(state, school, policy, other, child)
    theirs = score_with(verified, state, other, school, policy)
    has_priority = theirs < score or (theirs == score and lottery.ticket(seed, other) < ticket)
    if has_priority and state.is_waiting(other, school) { ahead.push(other) }
  }

  ahead
}
