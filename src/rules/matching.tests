import ./breaking {
  appeal_for, at, broken, choose_late, deadline, give_oak_to_ann, living_at, matched, ruling_by,
  sibling_claim, unmatched,
}

test "nothing is given out before the match" {
  (state, rule) = (unmatched(), "before the match")
  expect broken(state, "olga", it => it.places.put("ann", at("oak", :by_match))).contains(rule)
  expect broken(state, "olga", it => it.results.put("ann", "oak")).contains(rule)
  expect broken(state, "olga", it => it.extra_seats.put(("oak", "1"), ruling_by("olga")))
    .contains(rule)
  expect broken(state, "family of bo", it => it.appeals.put("1", appeal_for("bo", "oak")))
    .contains(rule)
  expect broken(state, "family of bo", it => it.done_waiting.put(("bo", "oak"), ())).contains(rule)
}

// The rule that's broken by a match that saves this result and this place for Ann.
fn broken_by_match(result_at: Text?, place: Place?) -> Text {
  broken(unmatched(), "olga", it => {
    give_oak_to_ann(edit it)
    if result_at is some(school) { it.results.put("ann", school) } else { it.results.remove("ann") }
    if place is some(given) { it.places.put("ann", given) } else { it.places.remove("ann") }
  })
}

test "the match places each child as its results say, at one of their choices" {
  rule = "its results say"
  expect broken_by_match("oak", at("oak", :by_match)) == ""
  expect broken_by_match("elm", at("elm", :by_match)).contains(rule)
  expect broken_by_match("elm", at("oak", :by_match)).contains(rule)
  expect broken_by_match("oak", at("oak", :by_appeal)).contains(rule)
  expect broken_by_match(none, at("oak", :by_match)).contains(rule)
  expect broken_by_match("oak", none).contains(rule)
}

fn unmatch(edit state: State) { state.round = Round { deadline, lottery_seed: "seed" } }

test "the match is run once, after the deadline" {
  expect broken(unmatched(), "olga", give_oak_to_ann) == ""
  expect broken(unmatched(), "olga", give_oak_to_ann, deadline - 1ms).contains("once")
  expect broken(matched(), "olga", it => it.results.remove("ann")).contains("once")
  expect broken(matched(), "olga", unmatch).contains("run once")
}

fn move_house(edit state: State) { state.families.put("family of bo", living_at(1)) }

test "a home is settled by the match, though a name isn't" {
  expect broken(unmatched(), "olga", move_house) == ""
  expect broken(matched(), "olga", move_house).contains("settled")
  expect broken(unmatched(), "olga", it => {
    give_oak_to_ann(edit it)
    move_house(edit it)
  }).contains("settled")

  renamed = Family { ..living_at(100), name: "Bell" }
  expect broken(matched(), "olga", it => it.families.put("family of bo", renamed)) == ""
  expect broken(matched(), "olga", it => it.families.put("newcomers", living_at(1))) == ""
}

test "a home that the match didn't use isn't settled" {
  var state = matched()
  state.rankings.put("bo", SchoolList { schools: Frozen.of([]) })
  choose_late(edit state, "bo", ["elm"])
  expect broken(state, "olga", move_house) == ""

  // One child who ranked a school is enough.
  state.children.put("cy", Child { family: "family of bo", name: "Cy" })
  expect broken(state, "olga", move_house) == ""
  state.rankings.put("cy", SchoolList { schools: Frozen.of(["elm"]) })
  expect broken(state, "olga", move_house).contains("settled")
}

test "a claim is settled by the match" {
  var state = unmatched()
  state.claims.put("1", sibling_claim(:pending))
  expect broken(state, "olga", give_oak_to_ann).contains("settled")

  state.claims.put("1", sibling_claim(:rejected))
  expect broken(state, "olga", give_oak_to_ann) == ""
  expect broken(state, "olga", it => it.claims.put("1", sibling_claim(:verified))) == ""
  give_oak_to_ann(edit state)
  expect broken(state, "olga", it => it.claims.put("1", sibling_claim(:verified)))
    .contains("settled")
}
