import ./breaking { broken, extend, give_oak_to_ann, living_at, matched, unmatched }

test "a child stays enrolled, in the same family" {
  (state, stays) = (matched(), "stays enrolled")
  renamed = Child { family: "family of bo", name: "Beau" }
  expect broken(state, "olga", it => it.children.put("bo", renamed)) == ""
  expect broken(state, "olga", it => it.children.put("ann", renamed)).contains(stays)
  expect broken(state, "olga", it => it.children.remove("ann")).contains(stays)
  expect broken(unmatched(), "olga", it => it.families.remove("family of ann")).contains(stays)
}

test "a child isn't entered twice in one family" {
  var state = matched()
  (ann, rule) = (Child { family: "family of ann", name: "ann" }, "entered twice")
  expect broken(state, "olga", it => it.children.put("cy", ann)).contains(rule)

  other = each(Child { ..ann, name: "Ann" }, Child { ..ann, family: "family of bo" })
  expect broken(state, "olga", it => it.children.put("cy", other)) == ""
  expect broken(state, "olga", it => {
    for id in ["cy", "di"] { it.children.put(id, other) }
  }).contains(rule)

  // Older data may have a copy, which stays, but gets no third.
  state.children.put("cy", ann)
  expect broken(state, "olga", it => it.children.put("di", other)) == ""
  expect broken(state, "olga", it => it.children.put("di", ann)).contains(rule)
}

type Chore = enroll_family | enroll_child | add_school | issue_token | move_deadline

fn do_chore(edit state: State, chore: Chore, user: Str) {
  match chore {
    :enroll_family => state.families.put("newcomers", living_at(1))
    :enroll_child => state.children.put("cy", Child { family: "family of ann", name: "Cy" })
    :add_school => state.schools.put("ash", School { name: "Ash" })
    :issue_token => state.accounts.put("oak", Account { role: :school, token_hash: "00" })
    :move_deadline => extend(edit state, user)
  }
}

test "only an officer enrolls anyone, issues a token or moves the deadline" {
  (chore, outsider) = (each(Chore.all), each("oak", "family of ann"))
  expect broken(unmatched(), "olga", it => do_chore(edit it, chore, "olga")) == ""
  expect broken(unmatched(), outsider, it => do_chore(edit it, chore, outsider))
    .contains("only an officer")
}

test "the match is recorded under the name of the officer who ran it" {
  expect broken(unmatched(), each("omar", "oak"), give_oak_to_ann).contains("runs the round")
}
