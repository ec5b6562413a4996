import ./breaking { admit_bo, broken, deadline, matched }

fn clear_for_bo(edit state: State) {
  admit_bo(edit state)
  state.clearings.put("1", Clearing { by: "olga", at: deadline, moved: 1 })
  state.clearing_moves.put(("1", "bo"), Move { from: none, to: "oak" })
}

test "an officer's clearing stays on the record, with the moves that it made" {
  var state = matched()
  state.places.remove("ann")
  (rule, empty) = ("moves that it made", Clearing { by: "olga", at: deadline, moved: 0 })
  expect broken(state, "olga", clear_for_bo) == ""
  expect broken(state, "omar", clear_for_bo).contains(rule)
  expect broken(state, "oak", it => it.clearings.put("1", Clearing { ..empty, by: "oak" }))
    .contains(rule)

  // `moved` is wrong, or else it's right and the move is left off.
  is_left_off = each(false, true)
  expect broken(state, "olga", it => {
    clear_for_bo(edit it)
    it.clearings.put("1", empty)
    if is_left_off { it.clearing_moves.remove(("1", "bo")) }
  }).contains(rule)

  untrue = each(Move { from: "elm", to: "oak" }, Move { from: none, to: "elm" })
  expect broken(state, "olga", it => {
    clear_for_bo(edit it)
    it.clearing_moves.put(("1", "bo"), untrue)
  }).contains(rule)

  clear_for_bo(edit state)
  expect broken(state, "olga", it => it.clearings.remove("1")).contains(rule)
  expect broken(state, "olga", it => it.clearing_moves.remove(("1", "bo"))).contains(rule)
}
