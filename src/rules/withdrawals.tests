import ./breaking {
  admit_bo, appeal_for, at, broken, choose_late, give_up_oak, matched, strike_bo_off, uphold,
}

test "the place that was last given up is remembered" {
  var state = matched()
  (anns, rule) = ("family of ann", "is remembered")
  other = each(at("elm", :by_match), at("oak", :by_appeal))
  expect broken(state, anns, it => it.places.remove("ann")).contains(rule)
  expect broken(state, anns, it => it.given_up.put("ann", at("oak", :by_match))).contains(rule)
  expect broken(state, anns, it => {
    it.places.remove("ann")
    it.given_up.put("ann", other)
  }).contains(rule)

  give_up_oak(edit state)
  expect broken(state, anns, it => it.given_up.put("ann", other)).contains(rule)
  expect broken(state, anns, it => it.given_up.remove("ann")).contains(rule)
}

test "an undoing leaves a child waiting only for higher choices" {
  var state = matched()
  (bos, place) = ("family of bo", at("elm", :by_appeal))
  state.given_up.put("bo", place)
  expect broken(state, bos, it => it.places.put("bo", place)).contains("only for higher")
  expect broken(state, bos, it => {
    it.places.put("bo", place)
    strike_bo_off(edit it)
  }) == ""

  // An appeal that's upheld has its own rule.
  state.appeals.put("bo", appeal_for("bo", "elm"))
  expect broken(state, "olga", it => uphold(edit it, "bo", "elm")) == ""

  choose_late(edit state, "bo", ["elm"])
  expect broken(state, bos, it => it.places.put("bo", place)) == ""
}

test "only their family withdraws a child, or brings them back" {
  var state = matched()
  outsider = each("olga", "family of ann")
  expect broken(state, "family of bo", it => it.withdrawn.put("bo", ())) == ""
  expect broken(state, outsider, it => it.withdrawn.put("bo", ())).contains("withdraws")
  state.withdrawn.put("bo", ())
  expect broken(state, outsider, it => it.withdrawn.remove("bo")).contains("withdraws")
}

test "only their family undoes a withdrawal, and gets back only the place that it last gave up" {
  var state = matched()
  give_up_oak(edit state)
  (anns, place, rule) = ("family of ann", at("oak", :by_match), "that was given up")
  expect broken(state, anns, it => it.places.put("ann", place)) == ""
  expect broken(state, each("olga", "oak", "family of bo"), it => it.places.put("ann", place))
    .contains("undoes")

  other = each(at("elm", :by_match), at("oak", :by_appeal))
  expect broken(state, anns, it => it.places.put("ann", other)).contains(rule)
  expect broken(state, "family of bo", it => it.places.put("bo", place)).contains(rule)

  state.places.put("ann", at("elm", :by_appeal))
  expect broken(state, anns, it => it.places.put("ann", place)).contains(rule)

  state.places.remove("ann")
  admit_bo(edit state)
  expect broken(state, anns, it => it.places.put("ann", place)).contains("than seats")
}
