// Applies the schools' priority rules to the stored applications, for the match and the waiting
// lists.
part proofs/allocation

import ./deferred_acceptance { Choice }
import ./fairness { Id }
import ./lottery
import ./priority { Ground, Point, Standing }
import ./state { Policy, State }

// What has been verified about a child. Each ground is paired with the school that it's for.
data Facts { home: Point, grounds: List<(Text, Ground)> }

fn facts_about(state: State, child: Str) -> Facts {
  claim result.are_about(state, child)

  family_id = state.children.get(child)?.family else panic("a child is never removed")
  home = state.families.get(family_id)?.home else panic("a family is never removed")
  claims = state.claims.all_with_key(it => it.child, child).values()
  prove every (_, row) in state.claims.entries() { row.child != child or claims.has(row) }
  prove every row in claims {
    row.child == child and any (_, stored) in state.claims.entries() { stored == row }
  }

  verified = claims.filter(row => row.status is :verified)
  Facts { home, grounds: verified.map(row => (copy row.school, row.ground)) }
}

fn Facts.score_at(self, school: Str, policy: Policy) -> Int {
  claim every state: State {
    every child: Text {
      if @are_about(state, child) { result == score_of(state, child, school, policy) }
    }
  }

  grounds = @grounds.filter(((at, _)) => at == school).map(((_, ground)) => ground)
  squared_distance = priority.squared_distance(@home, policy.site)
  standing = Standing { grounds, squared_distance }
  prove every ground: Ground {
    standing.grounds.has(ground) == @grounds.has((school, ground))
  }

  prove every state: State {
    every child: Text {
      if @are_about(state, child) {
        priority.exact_score(policy.priorities, standing) == score_of(state, child, school, policy)
      }
    }
  } by {
    priority.equal_standings_score_alike(
      policy.priorities,
      standing,
      fairness.standing(state, child, school, policy.site),
    )
  }

  priority.score(policy.priorities, standing)
}

fn in_lottery_order(state: State, children: [Text]) -> List<Text> {
  claim is_permutation(result, children)
  claim every j in 0..result.size {
    every i in 0..j { not fairness.wins_lottery(state, result[j], result[i]) }
  }

  seed = state.round?.lottery_seed else panic("the seed is drawn when the deadline is set")
  tickets = children.map(child => (lottery.ticket(seed, child), copy child))
  tickets.sorted().map(((_, child)) => copy child)
}

// The children who are waiting for a school, with the highest priority first.
pub fn waiting_list(state: State, school: Str) -> List<Text> {
  claim every child in result { fairness.is_waiting(state, child, school) }
  claim every child: Text {
    if fairness.is_waiting(state, child, school) { result.has(child) }
  }

  // Nobody is on it twice, which would push back the positions of those behind them.
  claim every child in result { result.count(each => each == child) == 1 }

  claim every j in 0..result.size {
    every i in 0..=j { not fairness.outranks(state, school, result[j], result[i]) }
  }

  applicants = state.rankings.all_with_key(it => it.school, school).keys()
  waiting = applicants.filter(child => state.is_waiting(child, school))
  if waiting.is_empty() { return [] }

  policy = state.schools.get(school)?.policy else panic("only a school with a policy can be ranked")
  in_priority_order(state, school, policy, waiting)
}

fn in_priority_order(state: State, school: Str, policy: Policy, children: [Text]) -> List<Text> {
  proved require state.schools.row(school)?.policy == some(policy)
  claim is_permutation(result, children)
  claim every j in 0..result.size {
    every i in 0..=j { not fairness.outranks(state, school, result[j], result[i]) }
  }

  scored = in_lottery_order(state, children)
    .map(child => (facts_about(state, child).score_at(school, policy), copy child))
  prove every j in 0..scored.size {
    every i in 0..j { not fairness.wins_lottery(state, scored[j].1, scored[i].1) }
  }

  // The sort is stable, so the lottery breaks its ties.
  sorted = scored.sorted_by(((score, _)) => score)
  prove every (score, child) in sorted { score == score_of(state, child, school, policy) }

  prove every j in 0..sorted.size {
    every i in 0..=j {
      not fairness.outranks(state, school, sorted[j].1, sorted[i].1)
    }
  } by {
    scores_decide(state, school, policy, sorted[j].1, sorted[i].1)
  }

  sorted.map(((_, child)) => copy child)
}

// The schools that take part, with the number by which deferred acceptance knows each.
type Numbering { schools: List<(Text, Policy)>, numbers: Map<Text, Size> }
  claim every number, (id, _) in @schools { @numbers.get(id) == some(number) }
  claim every id, number in @numbers { number < @schools.size and @schools[number].0 == id }

fn number_schools(state: State) -> Numbering {
  claim result.is_of(state)

  var schools = List<(Text, Policy)>(), numbers = Map<Text, Size>()
  rows = state.schools.all().to_list()
  for at, (id, school) in rows {
    invariant every later in at..rows.size { not numbers.has(rows[later].0) }

    policy = school.policy else continue
    numbers[id] = schools.size
    schools.push((id, policy))
  }

  Numbering { schools, numbers }
}

fn Numbering.scored_choices(self, state: State, child: Str) -> List<Choice> {
  claim @spells(state, child, result)

  facts = facts_about(state, child)
  state.choices_of(child).map(id => {
    school = @numbers.get(id) else panic("only a school with a policy can be ranked")
    Choice { school, score: facts.score_at(id, @schools[school].1) }
  })
}

pub spec fn count_at(placed: [(Text, Text)], school: Id) -> Int {
  placed.count(((_, at)) => at == school)
}

// Turns the numbers in deferred acceptance's answer back into ids.
fn Numbering.name_places(self, children: [Text], places: [Choice?]) -> List<(Text, Text)> {
  claim @names(children, places, result)

  var placed = List<(Text, Text)>()
  for number, place in places {
    if place is some(got) { placed.push((children[number], @schools[got.school].0)) }
  }

  placed
}

// Returns each child who gets a place, with their school.
pub fn allocate(state: State) -> List<(Text, Text)> {
  claim every (child, school) in result { fairness.prefers(state, child, school, none) }
  claim every school: Text { count_at(result, school) <= fairness.capacity(state, school) }
  claim every child: Text {
    every wanted: Text {
      if is_turned_away(state, result, child, wanted) { is_shut_out(state, result, child, wanted) }
    }
  }

  numbering = number_schools(state)
  children = in_lottery_order(state, state.rankings.all().keys())
  rankings = children.map(child => numbering.scored_choices(state, child))
  capacities = numbering.schools.map(((_, policy)) => Size(policy.capacity))
  places = deferred_acceptance.run(capacities, rankings)
  placed = numbering.name_places(children, places)

  spec run = Run { numbering, children, rankings, capacities, places, placed }
  proof placed_as_ranked(state, run)
  proof turned_away_is_shut_out(state, run)
  placed
}

// The child ranked `wanted`, and gets neither it nor a school that they ranked higher.
pub spec fn is_turned_away(state: State, placed: [(Text, Text)], child: Id, wanted: Id) -> Bool {
  fairness.prefers(state, child, wanted, none) and every (each, school) in placed {
    each != child or fairness.prefers(state, child, wanted, school)
  }
}

// The school is full, and the child outranks none of its children.
pub spec fn is_shut_out(state: State, placed: [(Text, Text)], child: Id, wanted: Id) -> Bool {
  count_at(placed, wanted) == fairness.capacity(state, wanted) and every (other, school) in placed {
    school != wanted or not fairness.outranks(state, wanted, child, other)
  }
}
