// Helpers for the tests in this folder, which break each rule on purpose. The routes never do, so
// nothing else would notice if a rule were weakened.
import server/saved_state
import ../priority { Point }
import ../state {
  Appeal, AppealStatus, Child, Choices, ClaimStatus, DeadlineSet, Family, Means, Place, Policy,
  PriorityClaim, Role, Round, Ruling, School, SchoolList, Stamp, State,
}

pub const deadline = Moment.from_ms(1_000)

pub fn with_seats(capacity: Int) -> School {
  School {
    name: "A school",
    policy: Policy { capacity, site: Point { east: 0, north: 0 }, priorities: [] },
  }
}

pub fn at(school: Str, means: Means) -> Place { Place { school, means } }

pub fn ruling_by(officer: Str) -> Ruling {
  Ruling { by: officer, at: deadline, reason: "There's room." }
}

pub fn living_at(east: Int) -> Family {
  Family { name: "A family", home: Point { east, north: 0 } }
}

// Bo's claim to have a sibling at Oak.
pub fn sibling_claim(status: ClaimStatus) -> PriorityClaim {
  PriorityClaim {
    child: "bo",
    school: "oak",
    ground: :sibling,
    evidence: "A letter.",
    status,
    ruling: if status is :pending { none } else { ruling_by("olga") },
  }
}

pub fn appeal_for(child: Str, school: Str, status: AppealStatus = :open) -> Appeal {
  ruling = if status is :upheld | :dismissed { some(ruling_by("olga")) } else { none }
  Appeal { child, school, grounds: "We've moved.", status, ruling }
}

// Ann and Bo both want Oak, which has one seat. Elm has one too.
pub fn unmatched() -> State {
  var state = State { round: Round { deadline, lottery_seed: "seed" } }
  for school in ["oak", "elm"] { state.schools.put(school, with_seats(1)) }
  for child in ["ann", "bo"] {
    state.families.put("family of {child}", living_at(100))
    state.children.put(child, Child { family: "family of {child}", name: child })
    state.rankings.put(child, SchoolList { schools: Frozen.of(["oak"]) })
  }

  state
}

pub fn give_oak_to_ann(edit state: State) {
  state.round = Round {
    deadline,
    lottery_seed: "seed",
    matched: Stamp { by: "olga", at: deadline },
  }

  state.results.put("ann", "oak")
  state.places.put("ann", at("oak", :by_match))
}

pub fn matched() -> State {
  var state = unmatched()
  give_oak_to_ann(edit state)
  state
}

table role_of(user: Str) -> Role {
  "olga" or "omar" => :officer
  "oak" or "elm"   => :school
  else             => :family
}

// Returns the name of the first rule that an edit breaks, or "" if it's allowed.
pub fn broken(before: State, user: Str, make_edit: fn(edit State), now: Moment = deadline) -> Text {
  var after = copy before, tx = saved_state.fake_tx(user, now, role_of(user).number)
  make_edit(edit after)
  saved_state.run_rules(before, after, edit tx)
  if tx.broken_rule is some(rule) { "{rule.text()}" } else { "" }
}

// Upholds the appeal whose id is the child's, and moves the child.
pub fn uphold(edit state: State, child: Str, school: Str) {
  state.appeals.put(child, appeal_for(child, school, :upheld))
  state.places.put(child, at(school, :by_appeal))
}

pub fn give_up_oak(edit state: State) {
  state.places.remove("ann")
  state.given_up.put("ann", at("oak", :by_match))
}

pub fn admit_bo(edit state: State) { state.places.put("bo", at("oak", :by_waiting_list)) }

pub fn strike_bo_off(edit state: State) { state.done_waiting.put(("bo", "oak"), ()) }

pub fn choose_late(edit state: State, child: Str, take schools: Choices) {
  state.late_choices.put(child, SchoolList { schools: Frozen.of(schools) })
}

// Sets the deadline an hour later, at the moment when the first one passes.
pub fn extend(edit state: State, user: Str) {
  reopened = state.round is not none
  state.round = Round { deadline: deadline + 1h, lottery_seed: "seed" }
  state.deadlines.put("1", DeadlineSet {
    deadline: deadline + 1h,
    by: user,
    at: deadline,
    reopened,
  })
}
