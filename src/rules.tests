// These break each rule on purpose. The routes never do, so nothing else would notice if a rule
// were weakened.

const deadline = Moment.from_ms(1_000)

fn with_seats(capacity: Int) -> School {
  School {
    name: "A school",
    policy: Policy { capacity, site: Point { east: 0, north: 0 }, priorities: [] },
  }
}

fn at(school: Str) -> Place { Place { school, means: :by_appeal } }

fn ruling_by(officer: Str) -> Ruling {
  Ruling { by: officer, at: deadline, reason: "There's room." }
}

fn living_at(east: Int) -> Family { Family { name: "A family", home: Point { east, north: 0 } } }

// Bo's claim to have a sibling at Oak.
fn sibling_claim(status: ClaimStatus) -> PriorityClaim {
  PriorityClaim {
    child: "bo",
    school: "oak",
    ground: :sibling,
    evidence: "A letter.",
    status,
    ruling: if status is :pending { none } else { ruling_by("olga") },
  }
}

// Ann and Bo both want Oak, which has one seat. Elm has one too.
fn unmatched() -> State {
  var state = State { round: Round { deadline, lottery_seed: "seed" } }
  for school in ["oak", "elm"] { state.schools.put(school, with_seats(1)) }
  for child in ["ann", "bo"] {
    state.families.put("family of {child}", living_at(100))
    state.children.put(child, Child { family: "family of {child}", name: child })
    state.rankings.put(child, Ranking { schools: ["oak"] })
  }

  state
}

fn give_oak_to_ann(edit state: State) {
  state.round = Round {
    deadline,
    lottery_seed: "seed",
    matched: Stamp { by: "olga", at: deadline },
  }

  state.results.put("ann", "oak")
  state.places.put("ann", at("oak"))
}

fn unmatch(edit state: State) { state.round = Round { deadline, lottery_seed: "seed" } }

fn matched() -> State {
  var state = unmatched()
  give_oak_to_ann(edit state)
  state
}

// Returns the name of the rule that an edit breaks, or "" if it's allowed. Olga is an officer.
fn broken(before: State, user: Str, make_edit: fn(edit State), now: Moment = deadline) -> Text {
  role = if user == "olga" { Role.officer } else { Role.family }
  var after = copy before, tx = saved_state.fake_tx(user, now, role.number)
  make_edit(edit after)
  saved_state.run_rules(before, after, edit tx)
  if tx.broken_rule is some(rule) { "{rule.text()}" } else { "" }
}

test "no school has more children than seats" {
  var state = matched()
  expect broken(state, "olga", it => it.places.put("bo", at("oak"))).contains("than seats")
  state.extra_seats.put(("oak", "1"), ruling_by("olga"))
  expect broken(state, "olga", it => it.places.put("bo", at("oak"))) == ""
}

test "an extra seat stays on the record, under its officer's name" {
  var state = matched()
  key = ("oak", "1")
  expect broken(state, "olga", it => it.extra_seats.put(key, ruling_by("olga"))) == ""
  expect broken(state, "olga", it => it.extra_seats.put(key, ruling_by("omar"))).contains("record")
  expect broken(state, "oak", it => it.extra_seats.put(key, ruling_by("oak"))).contains("record")
  state.extra_seats.put(key, ruling_by("olga"))
  expect broken(state, "olga", it => it.extra_seats.remove(key)).contains("record")
}

test "only their family takes a child's place away" {
  expect broken(matched(), "family of ann", it => it.places.remove("ann")) == ""
  expect broken(matched(), "olga", it => it.places.remove("ann")).contains("place away")
}

test "a child moves only to a school that they asked for" {
  var state = matched()
  expect broken(unmatched(), "olga", it => it.places.put("ann", at("elm"))).contains("asked for")
  state.appeals.put("1", Appeal {
    child: "ann",
    school: "elm",
    grounds: "Why.",
    status: :withdrawn,
  })

  expect broken(state, "olga", it => it.places.put("ann", at("elm"))).contains("asked for")
  state.appeals.put("2", Appeal { child: "ann", school: "elm", grounds: "Why." })
  expect broken(state, "olga", it => it.places.put("ann", at("elm"))) == ""
}

test "only a child's family ranks for them, and only before the deadline" {
  (state, in_time) = (unmatched(), deadline - 1ms)
  expect broken(state, "family of bo", it => it.rankings.remove("bo"), in_time) == ""
  expect broken(state, "family of ann", it => it.rankings.remove("bo"), in_time).contains("ranks")
  expect broken(state, "family of bo", it => it.rankings.remove("bo")).contains("fixed")
}

test "a policy is fixed at the deadline" {
  expect broken(unmatched(), "oak", it => it.schools.put("oak", with_seats(2)), deadline - 1ms)
    == ""
  expect broken(unmatched(), "oak", it => it.schools.put("oak", with_seats(2))).contains("fixed")
}

test "the match is run once, after the deadline" {
  expect broken(unmatched(), "olga", give_oak_to_ann) == ""
  expect broken(unmatched(), "olga", give_oak_to_ann, deadline - 1ms).contains("once")
  expect broken(matched(), "olga", it => it.results.remove("ann")).contains("once")
  expect broken(matched(), "olga", unmatch).contains("run once")
}

test "after the deadline, a claim can only be decided" {
  var state = unmatched()
  (made, late) = (sibling_claim(:pending), "can only be decided")
  expect broken(state, "family of bo", it => it.claims.put("1", made), deadline - 1ms) == ""
  expect broken(state, "family of bo", it => it.claims.put("1", made)).contains(late)

  state.claims.put("1", made)
  verified = sibling_claim(:verified)
  expect broken(state, "olga", it => it.claims.put("1", verified)) == ""
  expect broken(state, "olga", it => it.claims.remove("1")).contains(late)

  reworded = each(
    PriorityClaim { ..verified, child: "ann" },
    PriorityClaim { ..verified, school: "elm" },
    PriorityClaim { ..verified, ground: :in_care },
    PriorityClaim { ..verified, evidence: "A better letter." },
  )

  expect broken(state, "olga", it => it.claims.put("1", reworded)).contains(late)
}

fn move_house(edit state: State) { state.families.put("family of bo", living_at(1)) }

test "a home is settled by the match, though a name isn't" {
  expect broken(unmatched(), "olga", move_house) == ""
  expect broken(matched(), "olga", move_house).contains("settled")
  expect broken(unmatched(), "olga", it => {
    give_oak_to_ann(edit it)
    move_house(edit it)
  }).contains("settled")

  renamed = Family { ..living_at(100), name: "Bell" }
  expect broken(matched(), "olga", it => it.families.put("family of bo", renamed)) == ""
  expect broken(matched(), "olga", it => it.families.put("newcomers", living_at(1))) == ""
}

test "a claim is settled by the match" {
  var state = unmatched()
  state.claims.put("1", sibling_claim(:pending))
  expect broken(state, "olga", give_oak_to_ann).contains("settled")

  state.claims.put("1", sibling_claim(:rejected))
  expect broken(state, "olga", give_oak_to_ann) == ""
  expect broken(state, "olga", it => it.claims.put("1", sibling_claim(:verified))) == ""
  give_oak_to_ann(edit state)
  expect broken(state, "olga", it => it.claims.put("1", sibling_claim(:verified)))
    .contains("settled")
}

test "the lottery is drawn once, however the deadline moves" {
  later = Round { deadline: deadline + 1h, lottery_seed: "seed" }
  expect broken(State {}, "olga", it => { it.round = later }) == ""
  expect broken(unmatched(), "olga", it => { it.round = later }) == ""

  redrawn: Round? = each(some(Round { ..later, lottery_seed: "luckier" }), none)
  expect broken(unmatched(), "olga", it => { it.round = redrawn }).contains("drawn once")
}

test "a child stays enrolled, in the same family" {
  (state, stays) = (matched(), "stays enrolled")
  renamed = Child { family: "family of bo", name: "Beau" }
  expect broken(state, "olga", it => it.children.put("bo", renamed)) == ""
  expect broken(state, "olga", it => it.children.put("ann", renamed)).contains(stays)
  expect broken(state, "olga", it => it.children.remove("ann")).contains(stays)
  expect broken(unmatched(), "olga", it => it.families.remove("family of ann")).contains(stays)
}
