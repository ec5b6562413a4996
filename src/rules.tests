// These break each rule on purpose. The routes never do, so nothing else would notice if a rule
// were weakened.

const deadline = Moment.from_ms(1_000)

fn with_seats(capacity: Int) -> School {
  School {
    name: "A school",
    policy: Policy { capacity, site: Point { east: 0, north: 0 }, priorities: [] },
  }
}

fn at(school: Str) -> Place { Place { school, means: :by_appeal } }

fn seat_from(officer: Str) -> Ruling {
  Ruling { by: officer, at: deadline, reason: "There's room." }
}

// Ann and Bo both want Oak, which has one seat. Elm has one too.
fn unmatched() -> State {
  var state = State { round: Round { deadline, lottery_seed: "seed" } }
  for school in ["oak", "elm"] { state.schools.put(school, with_seats(1)) }
  for child in ["ann", "bo"] {
    state.children.put(child, Child { family: "family of {child}", name: child })
    state.rankings.put(child, Ranking { schools: ["oak"] })
  }

  state
}

fn give_oak_to_ann(edit state: State) {
  state.round = Round {
    deadline,
    lottery_seed: "seed",
    matched: Stamp { by: "olga", at: deadline },
  }

  state.results.put("ann", "oak")
  state.places.put("ann", at("oak"))
}

fn matched() -> State {
  var state = unmatched()
  give_oak_to_ann(edit state)
  state
}

// Returns the name of the rule that an edit breaks, or "" if it's allowed. Olga is an officer.
fn broken(before: State, user: Str, make_edit: fn(edit State), now: Moment = deadline) -> Text {
  role = if user == "olga" { Role.officer } else { Role.family }
  var after = copy before, tx = saved_state.fake_tx(user, now, role.number)
  make_edit(edit after)
  saved_state.run_rules(before, after, edit tx)
  if tx.broken_rule is some(rule) { "{rule.text()}" } else { "" }
}

test "no school has more children than seats" {
  var state = matched()
  expect broken(state, "olga", it => it.places.put("bo", at("oak"))).contains("than seats")
  state.extra_seats.put(("oak", "1"), seat_from("olga"))
  expect broken(state, "olga", it => it.places.put("bo", at("oak"))) == ""
}

test "an extra seat stays on the record, under its officer's name" {
  var state = matched()
  key = ("oak", "1")
  expect broken(state, "olga", it => it.extra_seats.put(key, seat_from("olga"))) == ""
  expect broken(state, "olga", it => it.extra_seats.put(key, seat_from("omar"))).contains("record")
  expect broken(state, "oak", it => it.extra_seats.put(key, seat_from("oak"))).contains("record")
  state.extra_seats.put(key, seat_from("olga"))
  expect broken(state, "olga", it => it.extra_seats.remove(key)).contains("record")
}

test "only their family takes a child's place away" {
  expect broken(matched(), "family of ann", it => it.places.remove("ann")) == ""
  expect broken(matched(), "olga", it => it.places.remove("ann")).contains("place away")
}

test "a child moves only to a school that they asked for" {
  var state = matched()
  expect broken(unmatched(), "olga", it => it.places.put("ann", at("elm"))).contains("asked for")
  state.appeals.put("1", Appeal {
    child: "ann",
    school: "elm",
    grounds: "Why.",
    status: :withdrawn,
  })

  expect broken(state, "olga", it => it.places.put("ann", at("elm"))).contains("asked for")
  state.appeals.put("2", Appeal { child: "ann", school: "elm", grounds: "Why." })
  expect broken(state, "olga", it => it.places.put("ann", at("elm"))) == ""
}

test "only a child's family ranks for them, and only before the deadline" {
  (state, in_time) = (unmatched(), deadline - 1ms)
  expect broken(state, "family of bo", it => it.rankings.remove("bo"), in_time) == ""
  expect broken(state, "family of ann", it => it.rankings.remove("bo"), in_time).contains("ranks")
  expect broken(state, "family of bo", it => it.rankings.remove("bo")).contains("fixed")
}

test "a policy is fixed at the deadline" {
  expect broken(unmatched(), "oak", it => it.schools.put("oak", with_seats(2)), deadline - 1ms)
    == ""
  expect broken(unmatched(), "oak", it => it.schools.put("oak", with_seats(2))).contains("fixed")
}

test "the match is run once, after the deadline" {
  expect broken(unmatched(), "olga", give_oak_to_ann) == ""
  expect broken(unmatched(), "olga", give_oak_to_ann, deadline - 1ms).contains("once")
  expect broken(matched(), "olga", it => it.results.remove("ann")).contains("once")
  expect broken(matched(), "olga", it => { it.round = none }).contains("once")
}
