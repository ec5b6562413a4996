// Works out a clearing from the stored waits and places, by making offers. It saves nothing.
part proofs/clearing_plan

import ./fairness { Id }
import ./numbering { count_at, number_schools, Numbering }
import ./offers { Outcome, Wait, Waiter }
import ./scoring { facts_about, in_lottery_order, score_of, scores_decide }
import ./state { State }

// Returns each child whom a clearing moves, with their new school.
pub fn work_out(state: State) -> List<(Text, Text)> {
  claim every (child, school) in result {
    fairness.is_waiting(state, child, school) and room_after(state, result, school) >= 0
  }

  claim every child: Text {
    every wanted: Text {
      if still_waits(state, result, child, wanted) { has_to_wait(state, result, child, wanted) }
    }
  }

  numbering = number_schools(state)
  only_late = state.late_choices.all().keys().filter(child => not state.rankings.has(child))
  children = in_lottery_order(state, state.rankings.all().keys() + only_late)
  waiters = children.map(child => as_waiter(numbering, state, child))
  room = room_at_each(numbering, state)
  outcomes = offers.run(room, waiters)
  moved = name_moves(numbering, state, children, waiters, outcomes)

  spec plan = ClearingPlan { numbering, children, waiters, room, outcomes, moved }
  proof still_waiting_has_to_wait(state, plan)
  moved
}

fn as_waiter(numbering: Numbering, state: State, child: Str) -> Waiter {
  claim describes(numbering, state, child, result)

  facts = facts_about(state, child)
  ranking = state.ranking_of(child)
  schools = state.waits_of(child)
  waits = schools.map(id => {
    school = numbering.number_of(id)
    Wait {
      school,
      is_late: not ranking.has(id),
      score: facts.score_at(id, numbering.schools[school].1),
    }
  })

  prove lists_waits(numbering, state, child, schools, waits)
  Waiter { school: state.places.get(child).map(place => numbering.number_of(place.school)), waits }
}

// Each school's capacity, less its children.
fn room_at_each(numbering: Numbering, state: State) -> List<Int> {
  claim result.size == numbering.schools.size
  claim every school, (id, policy) in numbering.schools {
    result[school] == policy.capacity - fairness.roll(state, id)
  }

  var room = numbering.schools.map(((_, policy)) => Int(policy.capacity))
  places = state.places.all().to_list()
  for at, (_, place) in places {
    invariant every school, (id, policy) in numbering.schools {
      room[school] == policy.capacity - places[..at].count(((_, each)) => each.school == id)
    }

    room[numbering.number_of(place.school)] -= 1
  }

  room
}

// Turns the numbers in the outcomes back into ids, for the children who move.
fn name_moves(
  numbering: Numbering,
  state: State,
  children: [Text],
  waiters: [Waiter],
  outcomes: [Outcome],
) -> List<(Text, Text)> {
  proved require has_schools_of(numbering, state, children, waiters)
  proved require offers.are_outcomes_of(waiters, outcomes)
  claim names_moves(numbering, children, waiters, outcomes, outcomes.size, result)
  claim every school, (id, _) in numbering.schools {
    gain(state, result, id) == offers.gain(waiters, outcomes, school)
  }

  var moved = List<(Text, Text)>()
  for number, outcome in outcomes {
    invariant every school, (id, _) in numbering.schools {
      gain(state, moved, id) == offers.gain(waiters[..number], outcomes[..number], school)
    }

    if waiters[number].waits.get(outcome.waits_left) is some(won) {
      moved.push((children[number], numbering.schools[won.school].0))
    }
  }

  moved
}

// How many more children a school has after these moves.
pub spec fn gain(state: State, moved: [(Text, Text)], school: Id) -> Int {
  count_at(moved, school)
    - moved.count(((child, _)) => fairness.school_of(state, child) == some(school))
}

pub spec fn room_after(state: State, moved: [(Text, Text)], school: Id) -> Int {
  fairness.capacity(state, school) - fairness.roll(state, school) - gain(state, moved, school)
}

// The child is waiting for `wanted`, and gets neither it nor a school that they'd rather have.
pub spec fn still_waits(state: State, moved: [(Text, Text)], child: Id, wanted: Id) -> Bool {
  fairness.is_waiting(state, child, wanted) and every (each, school) in moved {
    each != child or fairness.would_rather(state, child, wanted, school)
  }
}

// The school has no vacancy left, and took nobody who stood behind the child.
pub spec fn has_to_wait(state: State, moved: [(Text, Text)], child: Id, wanted: Id) -> Bool {
  room_after(state, moved, wanted) <= 0 and every (other, school) in moved {
    school != wanted or not fairness.stands_ahead(state, wanted, child, other)
  }
}
