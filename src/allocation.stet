// Applies the schools' priority rules to the stored applications, for the match and the waiting
// lists.
import ./deferred_acceptance { Choice }
import ./fairness { Id }
import ./lottery
import ./priority { Criterion, Ground, Point, Standing }
import ./state { Policy, State }

// What has been verified about a child. Each ground is paired with the school that it's for.
data Facts { home: Point, grounds: List<(Text, Ground)> }

spec fn Facts.are_about(self, state: State, child: Id) -> Bool {
  fairness.home_of(state, child) == some(@home) and every school: Text {
    every ground: Ground {
      @grounds.has((school, ground)) == fairness.is_verified(state, child, school, ground)
    }
  }
}

fn facts_about(state: State, child: Str) -> Facts {
  claim result.are_about(state, child)

  family_id = state.children.get(child)?.family else panic("a child is never removed")
  home = state.families.get(family_id)?.home else panic("a family is never removed")
  claims = state.claims.all_with_key(it => it.child, child).values()
  prove every (_, row) in state.claims.entries() { row.child != child or claims.has(row) }
  prove every row in claims {
    row.child == child and any (_, stored) in state.claims.entries() { stored == row }
  }

  verified = claims.filter(row => row.status is :verified)
  Facts { home, grounds: verified.map(row => (copy row.school, row.ground)) }
}

fn Facts.score_at(self, school: Str, policy: Policy) -> Int {
  claim every state: State {
    every child: Text {
      if @are_about(state, child) { result == score_of(state, child, school, policy) }
    }
  }

  grounds = @grounds.filter(((at, _)) => at == school).map(((_, ground)) => ground)
  squared_distance = priority.squared_distance(@home, policy.site)
  standing = Standing { grounds, squared_distance }
  prove every ground: Ground {
    standing.grounds.has(ground) == @grounds.has((school, ground))
  }

  prove every state: State {
    every child: Text {
      if @are_about(state, child) {
        priority.exact_score(policy.priorities, standing) == score_of(state, child, school, policy)
      }
    }
  } by {
    priority.equal_standings_score_alike(
      policy.priorities,
      standing,
      fairness.standing(state, child, school, policy.site),
    )
  }

  priority.score(policy.priorities, standing)
}

spec fn score_of(state: State, child: Id, school: Id, policy: Policy) -> Int {
  priority.exact_score(policy.priorities, fairness.standing(state, child, school, policy.site))
}

fn in_lottery_order(state: State, children: [Text]) -> List<Text> {
  claim is_permutation(result, children)
  claim every j in 0..result.size {
    every i in 0..j { not fairness.wins_lottery(state, result[j], result[i]) }
  }

  seed = state.round?.lottery_seed else panic("the seed is drawn when the deadline is set")
  tickets = children.map(child => (lottery.ticket(seed, child), copy child))
  tickets.sorted().map(((_, child)) => copy child)
}

// The children who are waiting for a school, with the highest priority first.
pub fn waiting_list(state: State, school: Str) -> List<Text> {
  claim every child in result { fairness.is_waiting(state, child, school) }
  claim every child: Text {
    if fairness.is_waiting(state, child, school) { result.has(child) }
  }

  claim every j in 0..result.size {
    every i in 0..=j { not fairness.outranks(state, school, result[j], result[i]) }
  }

  applicants = state.rankings.all_with_key(it => it.school, school).keys()
  prove every child: Text {
    if fairness.is_waiting(state, child, school) {
      state.rankings.row(child) is some(r) and r.schools.has(school)
    }
  }

  prove every child: Text {
    if fairness.is_waiting(state, child, school) { applicants.has(child) }
  }

  waiting = applicants.filter(child => state.is_waiting(child, school))
  prove every child: Text {
    if fairness.is_waiting(state, child, school) { waiting.has(child) }
  }

  if waiting.is_empty() { return [] }

  policy = state.schools.get(school)?.policy else panic("only a school with a policy can be ranked")
  in_priority_order(state, school, policy, waiting)
}

fn in_priority_order(state: State, school: Str, policy: Policy, children: [Text]) -> List<Text> {
  proved require state.schools.row(school)?.policy == some(policy)
  claim is_permutation(result, children)
  claim every j in 0..result.size {
    every i in 0..=j { not fairness.outranks(state, school, result[j], result[i]) }
  }

  scored = in_lottery_order(state, children)
    .map(child => (facts_about(state, child).score_at(school, policy), copy child))
  prove every (score, child) in scored { score == score_of(state, child, school, policy) }
  prove every j in 0..scored.size {
    every i in 0..j { not fairness.wins_lottery(state, scored[j].1, scored[i].1) }
  }

  // The sort is stable, so the lottery breaks its ties.
  sorted = scored.sorted_by(((score, _)) => score)
  prove every (score, child) in sorted { score == score_of(state, child, school, policy) }
  prove every j in 0..sorted.size {
    every i in 0..j {
      sorted[i].0 < sorted[j].0
        or (sorted[i].0 == sorted[j].0
          and not fairness.wins_lottery(state, sorted[j].1, sorted[i].1))
    }
  }

  prove every j in 0..sorted.size {
    every i in 0..=j {
      not fairness.outranks(state, school, sorted[j].1, sorted[i].1)
    }
  } by {
    scores_decide(state, school, policy, sorted[j].1, sorted[i].1)
  }

  sorted.map(((_, child)) => copy child)
}

proof fn scores_decide(state: State, school: Id, policy: Policy, a: Id, b: Id) {
  require state.schools.row(school)?.policy == some(policy)

  spec of_a = score_of(state, a, school, policy)
  spec of_b = score_of(state, b, school, policy)
  claim fairness.outranks(state, school, a, b)
    == (of_a < of_b or (of_a == of_b and fairness.wins_lottery(state, a, b)))

  priority.exact_scores_follow_the_rules(
    policy.priorities,
    fairness.standing(state, a, school, policy.site),
    fairness.standing(state, b, school, policy.site),
  )
}

// Returns each child who gets a place, with their school.
pub fn allocate(state: State) -> List<(Text, Text)> {
  var schools = List<(Text, Policy)>(), numbers = Map<Text, Size>()
  for (id, school) in state.schools.all().to_list() {
    policy = school.policy else continue
    numbers[id] = schools.size
    schools.push((id, policy))
  }

  children = in_lottery_order(state, state.rankings.all().keys())
  rankings = children.map(child => {
    facts = facts_about(state, child)
    state.choices_of(child).map(id => {
      school = numbers.get(id) else panic("only a school with a policy can be ranked")
      Choice { school, score: facts.score_at(id, schools[school].1) }
    })
  })

  capacities = schools.map(((_, policy)) => Size(policy.capacity))
  var placed = List<(Text, Text)>()
  for number, place in deferred_acceptance.run(capacities, rankings) {
    if place is some(got) { placed.push((children[number], schools[got.school].0)) }
  }

  placed
}
