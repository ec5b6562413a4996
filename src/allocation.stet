// Applies the schools' priority rules to the stored applications, for the match and the waiting
// lists.
import ./deferred_acceptance { Choice }
import ./lottery
import ./priority { Ground, Point, Standing }
import ./state { Policy, State }

// What has been verified about a child. Each ground is paired with the school that it's for.
data Facts { home: Point, grounds: List<(Text, Ground)> }

fn facts_about(state: State, child: Str) -> Facts {
  family_id = state.children.get(child)?.family else panic("a child is never removed")
  home = state.families.get(family_id)?.home else panic("a family is never removed")
  claims = state.claims.all_with_key(it => it.child, child).values()
  verified = claims.filter(row => row.status is :verified)
  Facts { home, grounds: verified.map(row => (copy row.school, row.ground)) }
}

fn Facts.score_at(self, school: Str, policy: Policy) -> Int {
  grounds = @grounds.filter(((at, _)) => at == school).map(((_, ground)) => ground)
  squared_distance = priority.squared_distance(@home, policy.site)
  priority.score(policy.priorities, Standing { grounds, squared_distance })
}

fn in_lottery_order(state: State, children: [Text]) -> List<Text> {
  claim every child in result { children.has(child) }

  seed = state.round?.lottery_seed else panic("the seed is drawn when the deadline is set")
  tickets = children.map(child => (lottery.ticket(seed, child), copy child))
  tickets.sorted().map(((_, child)) => copy child)
}

// The children who are waiting for a school, with the highest priority first.
pub fn waiting_list(state: State, school: Str) -> List<Text> {
  claim every child in result { state.is_waiting(child, school) }

  applicants = state.rankings.all_with_key(it => it.school, school).keys()
  waiting = applicants.filter(child => state.is_waiting(child, school))
  if waiting.is_empty() { return [] }

  policy = state.schools.get(school)?.policy else panic("only a school with a policy can be ranked")
  scored = in_lottery_order(state, waiting)
    .map(child => (facts_about(state, child).score_at(school, policy), copy child))

  // The sort is stable, so the lottery breaks its ties.
  scored.sorted_by(((score, _)) => score).map(((_, child)) => copy child)
}

// Returns each child who gets a place, with their school.
pub fn allocate(state: State) -> List<(Text, Text)> {
  var schools = List<(Text, Policy)>(), numbers = Map<Text, Size>()
  for (id, school) in state.schools.all().to_list() {
    policy = school.policy else continue
    numbers[id] = schools.size
    schools.push((id, policy))
  }

  children = in_lottery_order(state, state.rankings.all().keys())
  rankings = children.map(child => {
    facts = facts_about(state, child)
    state.choices_of(child).map(id => {
      school = numbers.get(id) else panic("only a school with a policy can be ranked")
      Choice { school, score: facts.score_at(id, schools[school].1) }
    })
  })

  capacities = schools.map(((_, policy)) => Size(policy.capacity))
  var placed = List<(Text, Text)>()
  for number, place in deferred_acceptance.run(capacities, rankings) {
    if place is some(got) { placed.push((children[number], schools[got.school].0)) }
  }

  placed
}
