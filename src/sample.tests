// Small generated districts, and the spec's idea of priority, written without the program's code.
import server/saved_state
import ./lottery
import ./priority { Criterion, Ground, Point }
import ./state {
  Child, ClaimStatus, Family, Policy, PriorityClaim, Round, Ruling, School, SchoolList, State,
}
import ./steps

// There are few values, so that schools fill up and distances tie.
pub type Few = Int where 0 <= it <= 2

pub data SampleSchool { capacity: Few, site: (Few, Few), priorities: List<Criterion> }

pub data SampleChild {
  home: (Few, Few),
  ranking: List<Few>,
  claims: List<(Few, Ground, ClaimStatus)>,
}

pub data Sample { schools: [SampleSchool; 3], children: [SampleChild; 7], seed: Text }

pub fn school_id(number: Int) -> Text { "school{number}" }

pub fn child_id(number: Int) -> Text { "child{number}" }

pub fn ruling() -> Ruling {
  Ruling { by: "olga", at: Moment.epoch(), reason: "As the papers show." }
}

// The district as it's stored when the deadline has just passed. Each family has its child's id.
pub fn Sample.stored(self) -> State {
  var state = State { round: Round { deadline: Moment.epoch(), lottery_seed: @seed } }
  for number, school in @schools {
    site = Point { east: school.site.0, north: school.site.1 }
    policy = Policy {
      capacity: school.capacity,
      site,
      priorities: Set.of(school.priorities).keys(),
    }

    state.schools.insert(school_id(number), School { name: "A school", policy })
  }

  for number, child in @children {
    id = child_id(number)
    home = Point { east: child.home.0, north: child.home.1 }
    state.families.insert(id, Family { name: "A family", home })
    state.children.insert(id, Child { family: id, name: "A child" })
    state.rankings.insert(id, SchoolList {
      schools: Frozen.of(Set.of(child.ranking).keys().map(school_id)),
    })

    for at, (school, ground, status) in child.claims {
      row = PriorityClaim {
        child: id,
        school: school_id(school),
        ground,
        evidence: "A letter.",
        status,
        ruling: if status is :pending { none } else { ruling() },
      }

      state.claims.insert("{id}-{at}", row)
    }
  }

  state
}

// The district just after the match. Claims that were still pending are left out.
pub fn Sample.matched(self) -> State {
  var state = @stored()
  for id in state.claims.all_with_key(it => it.status, "pending").keys() { state.claims.remove(id) }
  steps.run_match(edit state, saved_state.fake_tx("olga", Moment.epoch()))
  state
}

// Whether child `a` has priority over child `b` at a school.
pub fn Sample.has_priority(self, school: Int, a: Int, b: Int) -> Bool {
  for criterion in @schools[school].priorities {
    (of_a, of_b) = (@handicap(school, criterion, a), @handicap(school, criterion, b))
    if of_a != of_b { return of_a < of_b }
  }

  lottery.ticket(@seed, child_id(a)) < lottery.ticket(@seed, child_id(b))
}

fn Sample.handicap(self, school: Int, criterion: Criterion, child: Int) -> Int {
  (home, site) = (@children[child].home, @schools[school].site)
  if criterion is :distance { return (home.0 - site.0).pow(2) + (home.1 - site.1).pow(2) }
  is_verified = @children[child].claims.any(((at, ground, status)) => {
    at == school and ground == criterion and status is :verified
  })

  if is_verified { 0 } else { 1 }
}
