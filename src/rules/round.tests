import ./breaking { broken, deadline, extend, unmatched, with_seats }

test "the lottery is drawn once, however the deadline moves" {
  later = Round { deadline: deadline + 1h, lottery_seed: "seed" }
  expect broken(State {}, "olga", it => extend(edit it, "olga")) == ""
  expect broken(unmatched(), "olga", it => extend(edit it, "olga")) == ""

  redrawn: Round? = each(some(Round { ..later, lottery_seed: "luckier" }), none)
  expect broken(unmatched(), "olga", it => { it.round = redrawn }).contains("drawn once")
}

test "each deadline stays on the record, as it was set" {
  var state = unmatched()
  rule = "as it was set"
  honest = DeadlineSet { deadline: deadline + 1h, by: "olga", at: deadline, reopened: true }
  expect broken(state, "olga", it => extend(edit it, "olga")) == ""
  expect broken(state, "olga", it => {
    extend(edit it, "olga")
    it.deadlines.remove("1")
  }).contains(rule)

  untrue = each(
    DeadlineSet { ..honest, deadline },
    DeadlineSet { ..honest, by: "omar" },
    DeadlineSet { ..honest, at: deadline - 1ms },
    DeadlineSet { ..honest, reopened: false },
  )

  expect broken(state, "olga", it => {
    extend(edit it, "olga")
    it.deadlines.put("1", untrue)
  }).contains(rule)

  // The round is open now, so `again` would be true of a new row.
  extend(edit state, "olga")
  again = DeadlineSet { ..honest, reopened: false }
  expect broken(state, "olga", it => it.deadlines.put("2", again)) == ""
  expect broken(state, "olga", it => it.deadlines.put("1", again)).contains(rule)
  expect broken(state, "olga", it => it.deadlines.remove("1")).contains(rule)
  expect broken(state, "oak", it => it.deadlines.put("2", DeadlineSet { ..again, by: "oak" }))
    .contains("only an officer")
}

test "only a child's family ranks for them, and only before the deadline" {
  (state, in_time) = (unmatched(), deadline - 1ms)
  expect broken(state, "family of bo", it => it.rankings.remove("bo"), in_time) == ""
  expect broken(state, "family of ann", it => it.rankings.remove("bo"), in_time).contains("ranks")
  expect broken(state, "family of bo", it => it.rankings.remove("bo")).contains("fixed")
}

test "a policy is fixed at the deadline" {
  expect broken(unmatched(), "oak", it => it.schools.put("oak", with_seats(2)), deadline - 1ms)
    == ""
  expect broken(unmatched(), "oak", it => it.schools.put("oak", with_seats(2))).contains("fixed")
}

test "only a school sets its policy" {
  outsider = each("olga", "elm", "family of ann")
  expect broken(unmatched(), outsider, it => it.schools.put("oak", with_seats(2)), deadline - 1ms)
    .contains("its policy")
}
