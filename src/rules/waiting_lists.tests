import ./breaking {
  admit_bo, appeal_for, at, broken, choose_late, matched, ruling_by, strike_bo_off, unmatched,
  uphold,
}

test "a waiting list moves a child only to a higher choice" {
  var state = matched()
  state.rankings.put("bo", SchoolList { schools: Frozen.of(["elm", "oak"]) })
  state.places.remove("ann")
  state.places.put("bo", at("elm", :by_appeal))
  expect broken(state, "olga", admit_bo).contains("higher choice")
}

test "only their family or a move takes a child off a waiting list, for good" {
  var state = matched()
  rule = "off a waiting list"
  expect broken(state, "family of bo", strike_bo_off) == ""
  expect broken(state, each("olga", "family of ann"), strike_bo_off).contains(rule)

  // A move ends the wait for Oak only if Bo's family likes Elm better.
  state.appeals.put("bo", appeal_for("bo", "elm"))
  expect broken(state, "olga", it => {
    uphold(edit it, "bo", "elm")
    strike_bo_off(edit it)
  }).contains(rule)

  state.rankings.put("bo", SchoolList { schools: Frozen.of(["elm", "oak"]) })
  expect broken(state, "olga", it => {
    uphold(edit it, "bo", "elm")
    strike_bo_off(edit it)
  }) == ""

  strike_bo_off(edit state)
  expect broken(state, "family of bo", it => it.done_waiting.remove(("bo", "oak"))).contains(rule)
}

test "winning an appeal that says so ends every wait" {
  var state = matched()
  open = Appeal { ..appeal_for("bo", "elm"), leave_waiting_lists: true }
  state.appeals.put("bo", open)
  decided = Appeal { ..open, status: :upheld, ruling: ruling_by("olga") }
  expect broken(state, "olga", it => {
    uphold(edit it, "bo", "elm")
    it.appeals.put("bo", decided)
    strike_bo_off(edit it)
  }) == ""

  expect broken(state, "olga", it => {
    uphold(edit it, "bo", "elm")
    it.appeals.put("bo", Appeal { ..decided, leave_waiting_lists: each(false, true) })
  }).contains("ends every wait")

  // It has to be won, and it was the family that had to say so.
  expect broken(state, "olga", strike_bo_off).contains("off a waiting list")
  expect broken(state, "olga", it => {
    it.appeals.put("bo", Appeal { ..decided, status: :dismissed })
    strike_bo_off(edit it)
  }).contains("off a waiting list")

  state.appeals.put("bo", appeal_for("bo", "elm"))
  expect broken(state, "olga", it => {
    uphold(edit it, "bo", "elm")
    it.appeals.put("bo", decided)
    strike_bo_off(edit it)
  }).contains("off a waiting list")
}

test "late choices are only added, by the family of a child who may wait" {
  var state = matched()
  (bos, rule) = ("family of bo", "only added")
  expect broken(state, bos, it => choose_late(edit it, "bo", ["elm"])) == ""
  expect broken(state, each("olga", "family of ann"), it => choose_late(edit it, "bo", ["elm"]))
    .contains("ranks")
  expect broken(unmatched(), bos, it => choose_late(edit it, "bo", ["elm"])).contains(rule)
  expect broken(state, "family of ann", it => choose_late(edit it, "ann", ["elm"])).contains(rule)

  choose_late(edit state, "bo", ["elm"])
  expect broken(state, bos, it => choose_late(edit it, "bo", ["elm", "ash"])) == ""
  expect broken(state, bos, it => choose_late(edit it, "bo", ["ash", "elm"])).contains(rule)
  expect broken(state, bos, it => it.late_choices.remove("bo")).contains(rule)

  state.appeals.put("1", Appeal { ..appeal_for("bo", "oak", :upheld), leave_waiting_lists: true })
  expect broken(state, bos, it => choose_late(edit it, "bo", ["elm", "ash"])).contains(rule)
  expect broken(state, bos, it => it.appeals.remove("1")).contains("has been won")
}
