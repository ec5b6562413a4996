import ./breaking { appeal_for, at, broken, matched, uphold }

// The rule that's broken if `user` makes this appeal the only one.
fn broken_by_appeal(was: Appeal?, user: Str, appeal: Appeal) -> Text {
  var state = matched()
  if was is some(earlier) { state.appeals.put("1", earlier) }
  broken(state, user, it => it.appeals.put("1", appeal))
}

test "only a child's family makes or withdraws an appeal" {
  (open, withdrawn) = (appeal_for("bo", "elm"), appeal_for("bo", "elm", :withdrawn))
  outsider = each("olga", "elm", "family of ann")
  expect broken_by_appeal(none, "family of bo", open) == ""
  expect broken_by_appeal(none, outsider, open).contains("makes an appeal")
  expect broken_by_appeal(open, "family of bo", withdrawn) == ""
  expect broken_by_appeal(open, outsider, withdrawn).contains("makes an appeal")
}

test "an officer decides an appeal once, as it was made" {
  (open, dismissed) = (appeal_for("bo", "elm"), appeal_for("bo", "elm", :dismissed))
  rule = "decides it once"
  expect broken_by_appeal(open, "olga", dismissed) == ""
  expect broken_by_appeal(open, each("omar", "family of bo"), dismissed).contains(rule)
  expect broken_by_appeal(dismissed, "family of bo", open).contains(rule)
  expect broken_by_appeal(open, "olga", appeal_for("bo", "oak")).contains(rule)

  // Neither of these happens unless the child moves.
  expect broken_by_appeal(open, "olga", appeal_for("bo", "elm", :upheld)).contains(rule)
  expect broken_by_appeal(open, "olga", appeal_for("bo", "elm", :lapsed)).contains(rule)

  var state = matched()
  state.appeals.put("1", dismissed)
  expect broken(state, "family of bo", it => it.appeals.remove("1")).contains(rule)
}

// Upholds Bo's appeal for Elm, and lets another appeal lapse.
fn uphold_and_lapse(edit state: State, school: Str) {
  uphold(edit state, "bo", "elm")
  state.appeals.put("other", appeal_for("bo", school, :lapsed))
}

test "an appeal doesn't lapse for a school that the family would still rather have" {
  var state = matched()
  state.appeals.put("bo", appeal_for("bo", "elm"))
  state.appeals.put("other", appeal_for("bo", "oak"))
  expect broken(state, "olga", it => uphold_and_lapse(edit it, "oak")).contains("decides it once")
  state.rankings.put("bo", SchoolList { schools: Frozen.of(["elm", "oak"]) })
  expect broken(state, "olga", it => uphold_and_lapse(edit it, "oak")) == ""
}

test "a second appeal lapses when the first is upheld, even if the child had that place" {
  var state = matched()
  state.places.put("bo", at("elm", :by_appeal))
  for id in ["bo", "other"] { state.appeals.put(id, appeal_for("bo", "elm")) }
  expect broken(state, "olga", it => uphold_and_lapse(edit it, "elm")) == ""
}
