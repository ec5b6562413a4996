// Where a stored child stands at a school: their score by its priority rules, and their turn in the
// lottery. The match, the waiting lists and clearings all go by these.
import ./fairness { Id }
import ./lottery
import ./priority { Ground, Point, Standing }
import ./state { Policy, State }

// What has been verified about a child. Each ground is paired with the school that it's for.
pub data Facts { home: Point, grounds: List<(Text, Ground)> }

fn home_of(state: State, child: Str) -> Point {
  claim fairness.home_of(state, child) == some(result)

  // Unlike `get`, `read` copies no names, and a position comes here for every applicant.
  home = state.children.read(child, enrolled => state.families.read(enrolled.family, it => it.home))
    else panic("a child is never removed")
  home else panic("a family is never removed")
}

pub fn facts_about(state: State, child: Str) -> Facts {
  claim result.are_about(state, child)

  home = home_of(state, child)
  claims = state.claims.all_with_key(it => it.child, child).values()
  prove every (_, row) in state.claims.entries() { row.child != child or claims.has(row) }
  prove every row in claims {
    row.child == child and any (_, stored) in state.claims.entries() { stored == row }
  }

  verified = claims.filter(row => row.status is :verified)
  Facts { home, grounds: verified.map(row => (copy row.school, row.ground)) }
}

pub fn Facts.score_at(self, school: Str, policy: Policy) -> Int {
  claim every state: State {
    every child: Text {
      if @are_about(state, child) { result == score_of(state, child, school, policy) }
    }
  }

  grounds = @grounds.filter(((at, _)) => at == school).map(((_, ground)) => ground)
  squared_distance = priority.squared_distance(@home, policy.site)
  standing = Standing { grounds, squared_distance }
  prove every ground: Ground {
    standing.grounds.has(ground) == @grounds.has((school, ground))
  }

  prove every state: State {
    every child: Text {
      if @are_about(state, child) {
        priority.exact_score(policy.priorities, standing) == score_of(state, child, school, policy)
      }
    }
  } by {
    priority.equal_standings_score_alike(
      policy.priorities,
      standing,
      fairness.standing(state, child, school, policy.site),
    )
  }

  priority.score(policy.priorities, standing)
}

// By child, the grounds that have been verified at one school. Looking them up once for the school
// is much quicker than `facts_about` is for each of its applicants.
pub type Verified = Map<Text, List<Ground>>

pub fn verified_at(state: State, school: Str) -> Verified {
  claim are_verified_at(result, state, school)

  var verified = Verified()
  ids = state.claims.all_with_key(it => it.school, school).keys()
  for at, id in ids {
    invariant every child: Text {
      every ground: Ground {
        lists(verified, child, ground) == any i in 0..at {
          state.claims.row(ids[i]) is some(row)
            and row.child == child
            and row.ground == ground
            and row.status is :verified
        }
      }
    }

    row = state.claims.get(id) else panic("it was just listed")
    if row.status is :verified { verified.get_or_insert(row.child, []).push(row.ground) }
  }

  verified
}

pub fn score_with(
  verified: Verified,
  state: State,
  child: Str,
  school: Str,
  policy: Policy,
) -> Int {
  proved require are_verified_at(verified, state, school)
  claim result == score_of(state, child, school, policy)

  squared_distance = priority.squared_distance(home_of(state, child), policy.site)
  standing = Standing { grounds: verified.get(child) else [], squared_distance }
  proof priority.equal_standings_score_alike(
    policy.priorities,
    standing,
    fairness.standing(state, child, school, policy.site),
  )

  priority.score(policy.priorities, standing)
}

pub fn in_lottery_order(state: State, children: [Text]) -> List<Text> {
  claim is_permutation(result, children)
  claim every j in 0..result.size {
    every i in 0..j { not fairness.wins_lottery(state, result[j], result[i]) }
  }

  seed = state.round?.lottery_seed else panic("the seed is drawn when the deadline is set")
  tickets = children.map(child => (lottery.ticket(seed, child), copy child))
  tickets.sorted().map(((_, child)) => copy child)
}

pub spec fn score_of(state: State, child: Id, school: Id, policy: Policy) -> Int {
  priority.exact_score(policy.priorities, fairness.standing(state, child, school, policy.site))
}

pub proof fn scores_decide(state: State, school: Id, policy: Policy, a: Id, b: Id) {
  require state.schools.row(school)?.policy == some(policy)

  spec of_a = score_of(state, a, school, policy)
  spec of_b = score_of(state, b, school, policy)
  claim fairness.outranks(state, school, a, b)
    == (of_a < of_b or (of_a == of_b and fairness.wins_lottery(state, a, b)))

  priority.exact_scores_follow_the_rules(
    policy.priorities,
    fairness.standing(state, a, school, policy.site),
    fairness.standing(state, b, school, policy.site),
  )
}

pub spec fn Facts.are_about(self, state: State, child: Id) -> Bool {
  fairness.home_of(state, child) == some(@home) and every school: Text {
    every ground: Ground {
      @grounds.has((school, ground)) == fairness.is_verified(state, child, school, ground)
    }
  }
}

pub spec fn are_verified_at(verified: Verified, state: State, school: Id) -> Bool {
  every child: Text {
    every ground: Ground {
      lists(verified, child, ground) == fairness.is_verified(state, child, school, ground)
    }
  }
}

spec fn lists(verified: Verified, child: Id, ground: Ground) -> Bool {
  verified.get(child) is some(grounds) and grounds.has(ground)
}
