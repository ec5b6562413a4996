import ./breaking {
  admit_bo, appeal_for, at, broken, deadline, give_up_oak, matched, ruling_by, uphold,
}

test "an appeal moves a child only as it's upheld" {
  var state = matched()
  (at_elm, rule) = (at("elm", :by_appeal), "upheld appeal")
  expect broken(state, "olga", it => it.places.put("ann", at_elm)).contains(rule)

  state.appeals.put("ann", appeal_for("ann", "elm", each(AppealStatus.all)))
  expect broken(state, "olga", it => it.places.put("ann", at_elm)).contains(rule)

  state.appeals.put("ann", appeal_for("ann", "elm"))
  expect broken(state, "olga", it => uphold(edit it, "ann", "elm")) == ""
  expect broken(state, "family of ann", it => uphold(edit it, "ann", "elm")).contains("an officer")
  expect broken(state, "olga", it => {
    it.appeals.put("ann", appeal_for("ann", "elm", :upheld))
    it.places.put("bo", at_elm)
  }).contains(rule)
}

test "an officer fills a vacancy from the waiting list, and leaves the extra seats alone" {
  var state = matched()
  state.extra_seats.put(("oak", "1"), ruling_by("olga"))
  expect broken(state, "olga", admit_bo).contains("vacancy")

  state.places.remove("ann")
  expect broken(state, "olga", admit_bo) == ""
  expect broken(state, each("oak", "family of bo"), admit_bo).contains("an officer")
  expect broken(state, "olga", it => it.places.put("bo", at("oak", :by_match))).contains("vacancy")
  expect broken(state, "olga", it => it.places.put("bo", at("elm", :by_waiting_list)))
    .contains("higher choice")

  state.done_waiting.put(("bo", "oak"), ())
  expect broken(state, "olga", admit_bo).contains("vacancy")
}

test "only their family takes a child's place away" {
  expect broken(matched(), "family of ann", give_up_oak) == ""
  expect broken(matched(), "olga", give_up_oak).contains("place away")
}

test "an officer who has a family's name can't act for it" {
  var before = matched(), tx = saved_state.fake_tx("family of ann", deadline, Role.officer.number)
  var after = copy before
  give_up_oak(edit after)
  saved_state.run_rules(before, after, edit tx)
  expect tx.broken_rule is not none
}
