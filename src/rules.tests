import ./rules/breaking {
  admit_bo, appeal_for, at, broken, choose_late, deadline, give_up_oak, matched, ruling_by,
  strike_bo_off, uphold,
}

test "only their family takes a child's place away" {
  expect broken(matched(), "family of ann", give_up_oak) == ""
  expect broken(matched(), "olga", give_up_oak).contains("place away")
}

test "the place that was last given up is remembered" {
  var state = matched()
  (anns, rule) = ("family of ann", "is remembered")
  other = each(at("elm", :by_match), at("oak", :by_appeal))
  expect broken(state, anns, it => it.places.remove("ann")).contains(rule)
  expect broken(state, anns, it => it.given_up.put("ann", at("oak", :by_match))).contains(rule)
  expect broken(state, anns, it => {
    it.places.remove("ann")
    it.given_up.put("ann", other)
  }).contains(rule)

  give_up_oak(edit state)
  expect broken(state, anns, it => it.given_up.put("ann", other)).contains(rule)
  expect broken(state, anns, it => it.given_up.remove("ann")).contains(rule)
}

test "only their family undoes a withdrawal, and gets back only the place that it last gave up" {
  var state = matched()
  give_up_oak(edit state)
  (anns, place, rule) = ("family of ann", at("oak", :by_match), "that was given up")
  expect broken(state, anns, it => it.places.put("ann", place)) == ""
  expect broken(state, each("olga", "oak", "family of bo"), it => it.places.put("ann", place))
    .contains("undoes")

  other = each(at("elm", :by_match), at("oak", :by_appeal))
  expect broken(state, anns, it => it.places.put("ann", other)).contains(rule)
  expect broken(state, "family of bo", it => it.places.put("bo", place)).contains(rule)

  state.places.put("ann", at("elm", :by_appeal))
  expect broken(state, anns, it => it.places.put("ann", place)).contains(rule)

  state.places.remove("ann")
  admit_bo(edit state)
  expect broken(state, anns, it => it.places.put("ann", place)).contains("than seats")
}

test "an undoing leaves a child waiting only for higher choices" {
  var state = matched()
  (bos, place) = ("family of bo", at("elm", :by_appeal))
  state.given_up.put("bo", place)
  expect broken(state, bos, it => it.places.put("bo", place)).contains("only for higher")
  expect broken(state, bos, it => {
    it.places.put("bo", place)
    strike_bo_off(edit it)
  }) == ""

  // An appeal that's upheld has its own rule.
  state.appeals.put("bo", appeal_for("bo", "elm"))
  expect broken(state, "olga", it => uphold(edit it, "bo", "elm")) == ""

  choose_late(edit state, "bo", ["elm"])
  expect broken(state, bos, it => it.places.put("bo", place)) == ""
}

test "only their family withdraws a child, or brings them back" {
  var state = matched()
  outsider = each("olga", "family of ann")
  expect broken(state, "family of bo", it => it.withdrawn.put("bo", ())) == ""
  expect broken(state, outsider, it => it.withdrawn.put("bo", ())).contains("withdraws")
  state.withdrawn.put("bo", ())
  expect broken(state, outsider, it => it.withdrawn.remove("bo")).contains("withdraws")
}

test "an appeal moves a child only as it's upheld" {
  var state = matched()
  (at_elm, rule) = (at("elm", :by_appeal), "upheld appeal")
  expect broken(state, "olga", it => it.places.put("ann", at_elm)).contains(rule)

  state.appeals.put("ann", appeal_for("ann", "elm", each(AppealStatus.all)))
  expect broken(state, "olga", it => it.places.put("ann", at_elm)).contains(rule)

  state.appeals.put("ann", appeal_for("ann", "elm"))
  expect broken(state, "olga", it => uphold(edit it, "ann", "elm")) == ""
  expect broken(state, "family of ann", it => uphold(edit it, "ann", "elm")).contains("an officer")
  expect broken(state, "olga", it => {
    it.appeals.put("ann", appeal_for("ann", "elm", :upheld))
    it.places.put("bo", at_elm)
  }).contains(rule)
}

test "an officer fills a vacancy from the waiting list, and leaves the extra seats alone" {
  var state = matched()
  state.extra_seats.put(("oak", "1"), ruling_by("olga"))
  expect broken(state, "olga", admit_bo).contains("vacancy")

  state.places.remove("ann")
  expect broken(state, "olga", admit_bo) == ""
  expect broken(state, each("oak", "family of bo"), admit_bo).contains("an officer")
  expect broken(state, "olga", it => it.places.put("bo", at("oak", :by_match))).contains("vacancy")
  expect broken(state, "olga", it => it.places.put("bo", at("elm", :by_waiting_list)))
    .contains("higher choice")

  state.done_waiting.put(("bo", "oak"), ())
  expect broken(state, "olga", admit_bo).contains("vacancy")
}

test "an officer who has a family's name can't act for it" {
  var before = matched(), tx = saved_state.fake_tx("family of ann", deadline, Role.officer.number)
  var after = copy before
  give_up_oak(edit after)
  saved_state.run_rules(before, after, edit tx)
  expect tx.broken_rule is not none
}

// The rule that's broken if `user` makes this appeal the only one.
fn broken_by_appeal(was: Appeal?, user: Str, appeal: Appeal) -> Text {
  var state = matched()
  if was is some(earlier) { state.appeals.put("1", earlier) }
  broken(state, user, it => it.appeals.put("1", appeal))
}

test "only a child's family makes or withdraws an appeal" {
  (open, withdrawn) = (appeal_for("bo", "elm"), appeal_for("bo", "elm", :withdrawn))
  outsider = each("olga", "elm", "family of ann")
  expect broken_by_appeal(none, "family of bo", open) == ""
  expect broken_by_appeal(none, outsider, open).contains("makes an appeal")
  expect broken_by_appeal(open, "family of bo", withdrawn) == ""
  expect broken_by_appeal(open, outsider, withdrawn).contains("makes an appeal")
}

test "an officer decides an appeal once, as it was made" {
  (open, dismissed) = (appeal_for("bo", "elm"), appeal_for("bo", "elm", :dismissed))
  rule = "decides it once"
  expect broken_by_appeal(open, "olga", dismissed) == ""
  expect broken_by_appeal(open, each("omar", "family of bo"), dismissed).contains(rule)
  expect broken_by_appeal(dismissed, "family of bo", open).contains(rule)
  expect broken_by_appeal(open, "olga", appeal_for("bo", "oak")).contains(rule)

  // Neither of these happens unless the child moves.
  expect broken_by_appeal(open, "olga", appeal_for("bo", "elm", :upheld)).contains(rule)
  expect broken_by_appeal(open, "olga", appeal_for("bo", "elm", :lapsed)).contains(rule)

  var state = matched()
  state.appeals.put("1", dismissed)
  expect broken(state, "family of bo", it => it.appeals.remove("1")).contains(rule)
}

// Upholds Bo's appeal for Elm, and lets another appeal lapse.
fn uphold_and_lapse(edit state: State, school: Str) {
  uphold(edit state, "bo", "elm")
  state.appeals.put("other", appeal_for("bo", school, :lapsed))
}

test "an appeal doesn't lapse for a school that the family would still rather have" {
  var state = matched()
  state.appeals.put("bo", appeal_for("bo", "elm"))
  state.appeals.put("other", appeal_for("bo", "oak"))
  expect broken(state, "olga", it => uphold_and_lapse(edit it, "oak")).contains("decides it once")
  state.rankings.put("bo", Ranking { schools: Frozen.of(["elm", "oak"]) })
  expect broken(state, "olga", it => uphold_and_lapse(edit it, "oak")) == ""
}

test "a second appeal lapses when the first is upheld, even if the child had that place" {
  var state = matched()
  state.places.put("bo", at("elm", :by_appeal))
  for id in ["bo", "other"] { state.appeals.put(id, appeal_for("bo", "elm")) }
  expect broken(state, "olga", it => uphold_and_lapse(edit it, "elm")) == ""
}

fn clear_for_bo(edit state: State) {
  admit_bo(edit state)
  state.clearings.put("1", Clearing { by: "olga", at: deadline, moved: 1 })
  state.clearing_moves.put(("1", "bo"), Move { from: none, to: "oak" })
}

test "an officer's clearing stays on the record, with the moves that it made" {
  var state = matched()
  state.places.remove("ann")
  (rule, empty) = ("moves that it made", Clearing { by: "olga", at: deadline, moved: 0 })
  expect broken(state, "olga", clear_for_bo) == ""
  expect broken(state, "omar", clear_for_bo).contains(rule)
  expect broken(state, "oak", it => it.clearings.put("1", Clearing { ..empty, by: "oak" }))
    .contains(rule)

  // `moved` is wrong, or else it's right and the move is left off.
  is_left_off = each(false, true)
  expect broken(state, "olga", it => {
    clear_for_bo(edit it)
    it.clearings.put("1", empty)
    if is_left_off { it.clearing_moves.remove(("1", "bo")) }
  }).contains(rule)

  untrue = each(Move { from: "elm", to: "oak" }, Move { from: none, to: "elm" })
  expect broken(state, "olga", it => {
    clear_for_bo(edit it)
    it.clearing_moves.put(("1", "bo"), untrue)
  }).contains(rule)

  clear_for_bo(edit state)
  expect broken(state, "olga", it => it.clearings.remove("1")).contains(rule)
  expect broken(state, "olga", it => it.clearing_moves.remove(("1", "bo"))).contains(rule)
}
