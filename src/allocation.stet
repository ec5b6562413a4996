// Works out the match and clearings from the stored applications.
part proofs/allocation, proofs/clearing

import ./deferred_acceptance { Choice }
import ./fairness { Id }
import ./offers { Outcome, Wait, Waiter }
import ./scoring { facts_about, in_lottery_order, score_of, scores_decide }
import ./state { Policy, State }

// The schools that take part, with the number by which deferred acceptance knows each.
type Numbering { schools: List<(Text, Policy)>, numbers: Map<Text, Size> }
  claim every number, (id, _) in @schools { @numbers.get(id) == some(number) }
  claim every id, number in @numbers { number < @schools.size and @schools[number].0 == id }

fn number_schools(state: State) -> Numbering {
  claim result.is_of(state)

  var schools = List<(Text, Policy)>(), numbers = Map<Text, Size>()
  rows = state.schools.all().to_list()
  for at, (id, school) in rows {
    invariant every later in at..rows.size { not numbers.has(rows[later].0) }

    policy = school.policy else continue
    numbers[id] = schools.size
    schools.push((id, policy))
  }

  Numbering { schools, numbers }
}

fn Numbering.scored_choices(self, state: State, child: Str) -> List<Choice> {
  claim @spells(state, child, result)

  facts = facts_about(state, child)
  state.ranking_of(child).map(id => {
    school = @number_of(id)
    Choice { school, score: facts.score_at(id, @schools[school].1) }
  })
}

pub spec fn count_at(placed: [(Text, Text)], school: Id) -> Int {
  placed.count(((_, at)) => at == school)
}

// Turns the numbers in deferred acceptance's answer back into ids.
fn Numbering.name_places(self, children: [Text], places: [Choice?]) -> List<(Text, Text)> {
  claim @names(children, places, result)

  var placed = List<(Text, Text)>()
  for number, place in places {
    if place is some(got) { placed.push((children[number], @schools[got.school].0)) }
  }

  placed
}

// Returns each child who gets a place, with their school.
pub fn allocate(state: State) -> List<(Text, Text)> {
  claim every (child, school) in result { fairness.prefers(state, child, school, none) }
  claim every school: Text { count_at(result, school) <= fairness.capacity(state, school) }
  claim every child: Text {
    every wanted: Text {
      if is_turned_away(state, result, child, wanted) { is_shut_out(state, result, child, wanted) }
    }
  }

  numbering = number_schools(state)
  children = in_lottery_order(state, state.rankings.all().keys())
  rankings = children.map(child => numbering.scored_choices(state, child))
  capacities = numbering.schools.map(((_, policy)) => Size(policy.capacity))
  places = deferred_acceptance.run(capacities, rankings)
  placed = numbering.name_places(children, places)

  spec run = Run { numbering, children, rankings, capacities, places, placed }
  proof placed_as_ranked(state, run)
  proof turned_away_is_shut_out(state, run)
  placed
}

// The child ranked `wanted`, and gets neither it nor a school that they ranked higher.
pub spec fn is_turned_away(state: State, placed: [(Text, Text)], child: Id, wanted: Id) -> Bool {
  fairness.prefers(state, child, wanted, none) and every (each, school) in placed {
    each != child or fairness.prefers(state, child, wanted, school)
  }
}

// The school is full, and the child outranks none of its children.
pub spec fn is_shut_out(state: State, placed: [(Text, Text)], child: Id, wanted: Id) -> Bool {
  count_at(placed, wanted) == fairness.capacity(state, wanted) and every (other, school) in placed {
    school != wanted or not fairness.outranks(state, wanted, child, other)
  }
}

fn Numbering.number_of(self, school: Str) -> Size {
  @numbers.get(school) else panic("only a school with a policy can be chosen")
}

fn Numbering.waiter(self, state: State, child: Str) -> Waiter {
  claim @describes(state, child, result)

  facts = facts_about(state, child)
  ranking = state.ranking_of(child)
  schools = state.waits_of(child)
  waits = schools.map(id => {
    school = @number_of(id)
    Wait { school, is_late: not ranking.has(id), score: facts.score_at(id, @schools[school].1) }
  })

  prove @lists_waits(state, child, schools, waits)
  Waiter { school: state.places.get(child).map(place => @number_of(place.school)), waits }
}

// Each school's capacity, less its children.
fn Numbering.room(self, state: State) -> List<Int> {
  claim result.size == @schools.size
  claim every school, (id, policy) in @schools {
    result[school] == policy.capacity - fairness.roll(state, id)
  }

  var room = @schools.map(((_, policy)) => Int(policy.capacity))
  places = state.places.all().to_list()
  for at, (_, place) in places {
    invariant every school, (id, policy) in @schools {
      room[school] == policy.capacity - places[..at].count(((_, each)) => each.school == id)
    }

    room[@number_of(place.school)] -= 1
  }

  room
}

// Turns the numbers in the outcomes back into ids, for the children who move.
fn Numbering.name_moves(
  self,
  state: State,
  children: [Text],
  waiters: [Waiter],
  outcomes: [Outcome],
) -> List<(Text, Text)> {
  proved require @has_schools_of(state, children, waiters)
  proved require offers.are_outcomes_of(waiters, outcomes)
  claim @names_moves(children, waiters, outcomes, outcomes.size, result)
  claim every school, (id, _) in @schools {
    gain(state, result, id) == offers.gain(waiters, outcomes, school)
  }

  var moved = List<(Text, Text)>()
  for number, outcome in outcomes {
    invariant every school, (id, _) in @schools {
      gain(state, moved, id) == offers.gain(waiters[..number], outcomes[..number], school)
    }

    if waiters[number].waits.get(outcome.waits_left) is some(won) {
      moved.push((children[number], @schools[won.school].0))
    }
  }

  moved
}

// Returns each child whom a clearing moves, with their new school.
pub fn reallocate(state: State) -> List<(Text, Text)> {
  claim every (child, school) in result {
    fairness.is_waiting(state, child, school) and room_after(state, result, school) >= 0
  }

  claim every child: Text {
    every wanted: Text {
      if still_waits(state, result, child, wanted) { has_to_wait(state, result, child, wanted) }
    }
  }

  numbering = number_schools(state)
  only_late = state.late_choices.all().keys().filter(child => not state.rankings.has(child))
  children = in_lottery_order(state, state.rankings.all().keys() + only_late)
  waiters = children.map(child => numbering.waiter(state, child))
  room = numbering.room(state)
  outcomes = offers.run(room, waiters)
  moved = numbering.name_moves(state, children, waiters, outcomes)

  spec clearing = Reallocation { numbering, children, waiters, room, outcomes, moved }
  proof still_waiting_has_to_wait(state, clearing)
  moved
}

// How many more children a school has after these moves.
pub spec fn gain(state: State, moved: [(Text, Text)], school: Id) -> Int {
  count_at(moved, school)
    - moved.count(((child, _)) => fairness.school_of(state, child) == some(school))
}

pub spec fn room_after(state: State, moved: [(Text, Text)], school: Id) -> Int {
  fairness.capacity(state, school) - fairness.roll(state, school) - gain(state, moved, school)
}

// The child is waiting for `wanted`, and gets neither it nor a school that they'd rather have.
pub spec fn still_waits(state: State, moved: [(Text, Text)], child: Id, wanted: Id) -> Bool {
  fairness.is_waiting(state, child, wanted) and every (each, school) in moved {
    each != child or fairness.would_rather(state, child, wanted, school)
  }
}

// The school has no vacancy left, and took nobody who stood behind the child.
pub spec fn has_to_wait(state: State, moved: [(Text, Text)], child: Id, wanted: Id) -> Bool {
  room_after(state, moved, wanted) <= 0 and every (other, school) in moved {
    school != wanted or not fairness.stands_ahead(state, wanted, child, other)
  }
}
