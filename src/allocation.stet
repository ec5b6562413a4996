// Applies the schools' priority rules to the stored applications, for the match, the waiting lists
// and clearings.
part proofs/allocation, proofs/clearing

import ./deferred_acceptance { Choice }
import ./fairness { Id }
import ./lottery
import ./offers { Outcome, Wait, Waiter }
import ./priority { Ground, Point, Standing }
import ./state { Policy, State }

// What has been verified about a child. Each ground is paired with the school that it's for.
data Facts { home: Point, grounds: List<(Text, Ground)> }

fn home_of(state: State, child: Str) -> Point {
  claim fairness.home_of(state, child) == some(result)

  // Unlike `get`, `read` copies no names, and a position comes here for every applicant.
  home = state.children.read(child, enrolled => state.families.read(enrolled.family, it => it.home))
    else panic("a child is never removed")
  home else panic("a family is never removed")
}

fn facts_about(state: State, child: Str) -> Facts {
  claim result.are_about(state, child)

  home = home_of(state, child)
  claims = state.claims.all_with_key(it => it.child, child).values()
  prove every (_, row) in state.claims.entries() { row.child != child or claims.has(row) }
  prove every row in claims {
    row.child == child and any (_, stored) in state.claims.entries() { stored == row }
  }

  verified = claims.filter(row => row.status is :verified)
  Facts { home, grounds: verified.map(row => (copy row.school, row.ground)) }
}

fn Facts.score_at(self, school: Str, policy: Policy) -> Int {
  claim every state: State {
    every child: Text {
      if @are_about(state, child) { result == score_of(state, child, school, policy) }
    }
  }

  grounds = @grounds.filter(((at, _)) => at == school).map(((_, ground)) => ground)
  squared_distance = priority.squared_distance(@home, policy.site)
  standing = Standing { grounds, squared_distance }
  prove every ground: Ground {
    standing.grounds.has(ground) == @grounds.has((school, ground))
  }

  prove every state: State {
    every child: Text {
      if @are_about(state, child) {
        priority.exact_score(policy.priorities, standing) == score_of(state, child, school, policy)
      }
    }
  } by {
    priority.equal_standings_score_alike(
      policy.priorities,
      standing,
      fairness.standing(state, child, school, policy.site),
    )
  }

  priority.score(policy.priorities, standing)
}

fn in_lottery_order(state: State, children: [Text]) -> List<Text> {
  claim is_permutation(result, children)
  claim every j in 0..result.size {
    every i in 0..j { not fairness.wins_lottery(state, result[j], result[i]) }
  }

  seed = state.round?.lottery_seed else panic("the seed is drawn when the deadline is set")
  tickets = children.map(child => (lottery.ticket(seed, child), copy child))
  tickets.sorted().map(((_, child)) => copy child)
}

// The children who are waiting for a school: those who ranked it, and then those who chose it late,
// each with the highest priority first.
pub fn waiting_list(state: State, school: Str) -> List<Text> {
  claim every child in result { fairness.is_waiting(state, child, school) }
  claim every child: Text {
    if fairness.is_waiting(state, child, school) { result.has(child) }
  }

  // Nobody is on it twice, which would push back the positions of those behind them.
  claim every child in result { result.count(each => each == child) == 1 }

  claim every j in 0..result.size {
    every i in 0..=j {
      not fairness.stands_ahead(state, school, result[j], result[i])
    }
  }

  on_time = waiting_on_time(state, school)
  late = waiting_late(state, school)
  if on_time.is_empty() and late.is_empty() { return [] }

  policy = state.schools.get(school)?.policy else panic("only a school with a policy can be ranked")
  first = in_priority_order(state, school, policy, on_time)
  rest = in_priority_order(state, school, policy, late)
  proof groups_have_no_repeats(state, school, first, rest)
  first + rest
}

fn waiting_on_time(state: State, school: Str) -> List<Text> {
  claim has_no_repeats(result)
  claim every child: Text {
    result.has(child)
      == (fairness.is_ranked(state, child, school) and fairness.is_waiting(state, child, school))
  }

  applicants = state.rankings.all_with_key(it => it.school, school).keys()
  applicants.filter(child => state.is_waiting(child, school))
}

// The routes keep a ranked school out of the late choices, but a proof can't assume that.
fn waiting_late(state: State, school: Str) -> List<Text> {
  claim has_no_repeats(result)
  claim every child: Text {
    result.has(child)
      == (not fairness.is_ranked(state, child, school)
        and fairness.is_waiting(state, child, school))
  }

  choosers = state.late_choices.all_with_key(it => it.school, school).keys()
  choosers.filter(child => not state.is_ranked(child, school) and state.is_waiting(child, school))
}

fn in_priority_order(state: State, school: Str, policy: Policy, children: [Text]) -> List<Text> {
  proved require state.schools.row(school)?.policy == some(policy)
  claim is_permutation(result, children)
  claim every j in 0..result.size {
    every i in 0..=j { not fairness.outranks(state, school, result[j], result[i]) }
  }

  scored = in_lottery_order(state, children)
    .map(child => (facts_about(state, child).score_at(school, policy), copy child))
  prove every j in 0..scored.size {
    every i in 0..j { not fairness.wins_lottery(state, scored[j].1, scored[i].1) }
  }

  // The sort is stable, so the lottery breaks its ties.
  sorted = scored.sorted_by(((score, _)) => score)
  prove every (score, child) in sorted { score == score_of(state, child, school, policy) }

  prove every j in 0..sorted.size {
    every i in 0..=j {
      not fairness.outranks(state, school, sorted[j].1, sorted[i].1)
    }
  } by {
    scores_decide(state, school, policy, sorted[j].1, sorted[i].1)
  }

  sorted.map(((_, child)) => copy child)
}

// A child's position on a school's waiting list, from 1, or none if they aren't on it.
pub fn position(state: State, school: Str, child: Str) -> Int? {
  claim result
    == if fairness.is_waiting(state, child, school) {
      some(waiting_ahead(state, school, child).size + 1)
    } else {
      none
    }

  if not state.is_waiting(child, school) { return none }
  waiting_ahead(state, school, child).size + 1
}

spec fn is_ahead(state: State, school: Id, other: Id, child: Id) -> Bool {
  fairness.is_waiting(state, other, school) and fairness.stands_ahead(state, school, other, child)
}

// The waiting children who stand ahead of this one. It sorts nothing, and reads the tables in the
// order of their ids, which is several times as fast as putting the list in order.
fn waiting_ahead(state: State, school: Str, child: Str) -> List<Text> {
  claim every other: Text { result.has(other) == is_ahead(state, school, other, child) }
  claim every other in result { result.count(each => each == other) == 1 }

  if state.is_ranked(child, school) {
    applicants = state.rankings.all_with_key(it => it.school, school).keys()
    return waiting_with_priority(state, school, child, applicants)
  }

  on_time = waiting_on_time(state, school)
  late = waiting_with_priority(state, school, child, waiting_late(state, school))
  proof groups_have_no_repeats(state, school, on_time, late)
  on_time + late
}

spec fn waits_and_outranks(state: State, school: Id, other: Id, child: Id) -> Bool {
  fairness.is_waiting(state, other, school) and fairness.outranks(state, school, other, child)
}

// Those of `rivals` who are waiting, and have priority over this child.
fn waiting_with_priority(state: State, school: Str, child: Str, rivals: [Text]) -> List<Text> {
  proved require has_no_repeats(rivals)
  claim has_no_repeats(result)
  claim every other: Text {
    result.has(other) == (rivals.has(other) and waits_and_outranks(state, school, other, child))
  }

  policy = state.schools.get(school)?.policy else panic("only a school with a policy can be ranked")
  seed = state.round?.lottery_seed else panic("the seed is drawn when the deadline is set")
  verified = verified_at(state, school)
  score = score_with(verified, state, child, school, policy)
  ticket = lottery.ticket(seed, child)
  var ahead = List<Text>()
  for at, other in rivals {
    invariant every each: Text {
      ahead.has(each) == (rivals[..at].has(each) and waits_and_outranks(state, school, each, child))
    }

    invariant has_no_repeats(ahead)

    proof scores_decide(state, school, policy, other, child)
    theirs = score_with(verified, state, other, school, policy)
    has_priority = theirs < score or (theirs == score and lottery.ticket(seed, other) < ticket)
    if has_priority and state.is_waiting(other, school) { ahead.push(other) }
  }

  ahead
}

// By child, the grounds that have been verified at one school. Looking them up once for the school
// is much quicker than `facts_about` is for each of its applicants.
type Verified = Map<Text, List<Ground>>

fn verified_at(state: State, school: Str) -> Verified {
  claim are_verified_at(result, state, school)

  var verified = Verified()
  ids = state.claims.all_with_key(it => it.school, school).keys()
  for at, id in ids {
    invariant every child: Text {
      every ground: Ground {
        lists(verified, child, ground) == any i in 0..at {
          state.claims.row(ids[i]) is some(row)
            and row.child == child
            and row.ground == ground
            and row.status is :verified
        }
      }
    }

    row = state.claims.get(id) else panic("it was just listed")
    if row.status is :verified { verified.get_or_insert(row.child, []).push(row.ground) }
  }

  verified
}

fn score_with(verified: Verified, state: State, child: Str, school: Str, policy: Policy) -> Int {
  proved require are_verified_at(verified, state, school)
  claim result == score_of(state, child, school, policy)

  squared_distance = priority.squared_distance(home_of(state, child), policy.site)
  standing = Standing { grounds: verified.get(child) else [], squared_distance }
  proof priority.equal_standings_score_alike(
    policy.priorities,
    standing,
    fairness.standing(state, child, school, policy.site),
  )

  priority.score(policy.priorities, standing)
}

// The schools that take part, with the number by which deferred acceptance knows each.
type Numbering { schools: List<(Text, Policy)>, numbers: Map<Text, Size> }
  claim every number, (id, _) in @schools { @numbers.get(id) == some(number) }
  claim every id, number in @numbers { number < @schools.size and @schools[number].0 == id }

fn number_schools(state: State) -> Numbering {
  claim result.is_of(state)

  var schools = List<(Text, Policy)>(), numbers = Map<Text, Size>()
  rows = state.schools.all().to_list()
  for at, (id, school) in rows {
    invariant every later in at..rows.size { not numbers.has(rows[later].0) }

    policy = school.policy else continue
    numbers[id] = schools.size
    schools.push((id, policy))
  }

  Numbering { schools, numbers }
}

fn Numbering.scored_choices(self, state: State, child: Str) -> List<Choice> {
  claim @spells(state, child, result)

  facts = facts_about(state, child)
  state.ranking_of(child).map(id => {
    school = @number_of(id)
    Choice { school, score: facts.score_at(id, @schools[school].1) }
  })
}

pub spec fn count_at(placed: [(Text, Text)], school: Id) -> Int {
  placed.count(((_, at)) => at == school)
}

// Turns the numbers in deferred acceptance's answer back into ids.
fn Numbering.name_places(self, children: [Text], places: [Choice?]) -> List<(Text, Text)> {
  claim @names(children, places, result)

  var placed = List<(Text, Text)>()
  for number, place in places {
    if place is some(got) { placed.push((children[number], @schools[got.school].0)) }
  }

  placed
}

// Returns each child who gets a place, with their school.
pub fn allocate(state: State) -> List<(Text, Text)> {
  claim every (child, school) in result { fairness.prefers(state, child, school, none) }
  claim every school: Text { count_at(result, school) <= fairness.capacity(state, school) }
  claim every child: Text {
    every wanted: Text {
      if is_turned_away(state, result, child, wanted) { is_shut_out(state, result, child, wanted) }
    }
  }

  numbering = number_schools(state)
  children = in_lottery_order(state, state.rankings.all().keys())
  rankings = children.map(child => numbering.scored_choices(state, child))
  capacities = numbering.schools.map(((_, policy)) => Size(policy.capacity))
  places = deferred_acceptance.run(capacities, rankings)
  placed = numbering.name_places(children, places)

  spec run = Run { numbering, children, rankings, capacities, places, placed }
  proof placed_as_ranked(state, run)
  proof turned_away_is_shut_out(state, run)
  placed
}

// The child ranked `wanted`, and gets neither it nor a school that they ranked higher.
pub spec fn is_turned_away(state: State, placed: [(Text, Text)], child: Id, wanted: Id) -> Bool {
  fairness.prefers(state, child, wanted, none) and every (each, school) in placed {
    each != child or fairness.prefers(state, child, wanted, school)
  }
}

// The school is full, and the child outranks none of its children.
pub spec fn is_shut_out(state: State, placed: [(Text, Text)], child: Id, wanted: Id) -> Bool {
  count_at(placed, wanted) == fairness.capacity(state, wanted) and every (other, school) in placed {
    school != wanted or not fairness.outranks(state, wanted, child, other)
  }
}

fn Numbering.number_of(self, school: Str) -> Size {
  @numbers.get(school) else panic("only a school with a policy can be chosen")
}

fn Numbering.waiter(self, state: State, child: Str) -> Waiter {
  claim @describes(state, child, result)

  facts = facts_about(state, child)
  ranking = state.ranking_of(child)
  schools = state.waits_of(child)
  waits = schools.map(id => {
    school = @number_of(id)
    Wait { school, is_late: not ranking.has(id), score: facts.score_at(id, @schools[school].1) }
  })

  prove @lists_waits(state, child, schools, waits)
  Waiter { school: state.places.get(child).map(place => @number_of(place.school)), waits }
}

// Each school's capacity, less its children.
fn Numbering.room(self, state: State) -> List<Int> {
  claim result.size == @schools.size
  claim every school, (id, policy) in @schools {
    result[school] == policy.capacity - fairness.roll(state, id)
  }

  var room = @schools.map(((_, policy)) => Int(policy.capacity))
  places = state.places.all().to_list()
  for at, (_, place) in places {
    invariant every school, (id, policy) in @schools {
      room[school] == policy.capacity - places[..at].count(((_, each)) => each.school == id)
    }

    room[@number_of(place.school)] -= 1
  }

  room
}

// Turns the numbers in the outcomes back into ids, for the children who move.
fn Numbering.name_moves(
  self,
  state: State,
  children: [Text],
  waiters: [Waiter],
  outcomes: [Outcome],
) -> List<(Text, Text)> {
  proved require @has_schools_of(state, children, waiters)
  proved require offers.are_outcomes_of(waiters, outcomes)
  claim @names_moves(children, waiters, outcomes, outcomes.size, result)
  claim every school, (id, _) in @schools {
    gain(state, result, id) == offers.gain(waiters, outcomes, school)
  }

  var moved = List<(Text, Text)>()
  for number, outcome in outcomes {
    invariant every school, (id, _) in @schools {
      gain(state, moved, id) == offers.gain(waiters[..number], outcomes[..number], school)
    }

    if waiters[number].waits.get(outcome.waits_left) is some(won) {
      moved.push((children[number], @schools[won.school].0))
    }
  }

  moved
}

// Returns each child whom a clearing moves, with their new school.
pub fn reallocate(state: State) -> List<(Text, Text)> {
  claim every (child, school) in result {
    fairness.is_waiting(state, child, school) and room_after(state, result, school) >= 0
  }

  claim every child: Text {
    every wanted: Text {
      if still_waits(state, result, child, wanted) { has_to_wait(state, result, child, wanted) }
    }
  }

  numbering = number_schools(state)
  only_late = state.late_choices.all().keys().filter(child => not state.rankings.has(child))
  children = in_lottery_order(state, state.rankings.all().keys() + only_late)
  waiters = children.map(child => numbering.waiter(state, child))
  room = numbering.room(state)
  outcomes = offers.run(room, waiters)
  moved = numbering.name_moves(state, children, waiters, outcomes)

  spec clearing = Reallocation { numbering, children, waiters, room, outcomes, moved }
  proof still_waiting_has_to_wait(state, clearing)
  moved
}

// How many more children a school has after these moves.
pub spec fn gain(state: State, moved: [(Text, Text)], school: Id) -> Int {
  count_at(moved, school)
    - moved.count(((child, _)) => fairness.school_of(state, child) == some(school))
}

pub spec fn room_after(state: State, moved: [(Text, Text)], school: Id) -> Int {
  fairness.capacity(state, school) - fairness.roll(state, school) - gain(state, moved, school)
}

// The child is waiting for `wanted`, and gets neither it nor a school that they'd rather have.
pub spec fn still_waits(state: State, moved: [(Text, Text)], child: Id, wanted: Id) -> Bool {
  fairness.is_waiting(state, child, wanted) and every (each, school) in moved {
    each != child or fairness.would_rather(state, child, wanted, school)
  }
}

// The school has no vacancy left, and took nobody who stood behind the child.
pub spec fn has_to_wait(state: State, moved: [(Text, Text)], child: Id, wanted: Id) -> Bool {
  room_after(state, moved, wanted) <= 0 and every (other, school) in moved {
    school != wanted or not fairness.stands_ahead(state, wanted, child, other)
  }
}
