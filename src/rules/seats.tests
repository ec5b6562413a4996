import ./breaking { appeal_for, broken, matched, ruling_by, uphold }

test "no school has more children than seats" {
  var state = matched()
  state.appeals.put("bo", appeal_for("bo", "oak"))
  expect broken(state, "olga", it => uphold(edit it, "bo", "oak")).contains("than seats")
  state.extra_seats.put(("oak", "1"), ruling_by("olga"))
  expect broken(state, "olga", it => uphold(edit it, "bo", "oak")) == ""
}

test "an extra seat stays on the record, under its officer's name" {
  var state = matched()
  key = ("oak", "1")
  expect broken(state, "olga", it => it.extra_seats.put(key, ruling_by("olga"))) == ""
  expect broken(state, "olga", it => it.extra_seats.put(key, ruling_by("omar"))).contains("record")
  expect broken(state, "oak", it => it.extra_seats.put(key, ruling_by("oak"))).contains("record")
  state.extra_seats.put(key, ruling_by("olga"))
  expect broken(state, "olga", it => it.extra_seats.remove(key)).contains("record")
}
