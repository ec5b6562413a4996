import ./breaking { broken, deadline, sibling_claim, unmatched }

test "after the deadline, a claim can only be decided" {
  var state = unmatched()
  (made, late) = (sibling_claim(:pending), "can only be decided")
  expect broken(state, "family of bo", it => it.claims.put("1", made), deadline - 1ms) == ""
  expect broken(state, "family of bo", it => it.claims.put("1", made)).contains(late)

  state.claims.put("1", made)
  verified = sibling_claim(:verified)
  expect broken(state, "olga", it => it.claims.put("1", verified)) == ""
  expect broken(state, "olga", it => it.claims.remove("1")).contains(late)

  reworded = each(
    PriorityClaim { ..verified, child: "ann" },
    PriorityClaim { ..verified, school: "elm" },
    PriorityClaim { ..verified, ground: :in_care },
    PriorityClaim { ..verified, evidence: "A better letter." },
  )

  expect broken(state, "olga", it => it.claims.put("1", reworded)).contains(late)
}

test "a claim doesn't come to stand beside a copy" {
  var state = unmatched()
  (made, in_time, rule) = (sibling_claim(:pending), deadline - 1ms, "beside a copy")
  state.claims.put("1", sibling_claim(each(:pending, :verified)))
  expect broken(state, "family of bo", it => it.claims.put("2", made), in_time).contains(rule)

  other = each(PriorityClaim { ..made, school: "elm" }, PriorityClaim { ..made, ground: :in_care })
  expect broken(state, "family of bo", it => it.claims.put("2", other), in_time) == ""
  anns = PriorityClaim { ..made, child: "ann" }
  expect broken(state, "family of ann", it => it.claims.put("2", anns), in_time) == ""

  state.claims.put("2", sibling_claim(:rejected))
  expect broken(state, "olga", it => it.claims.put("2", sibling_claim(:verified))).contains(rule)

  // Older data may have two that stand.
  state.claims.put("2", made)
  verdict = sibling_claim(each(:verified, :rejected))
  expect broken(state, "olga", it => it.claims.put("2", verdict)) == ""
}

test "a family makes a claim, and an officer decides it" {
  var state = unmatched()
  (made, verified) = (sibling_claim(:pending), sibling_claim(:verified))
  (in_time, rule) = (deadline - 1ms, "makes a claim")
  outsider = each("omar", "oak", "family of ann")
  expect broken(state, outsider, it => it.claims.put("1", made), in_time).contains(rule)
  expect broken(state, "family of bo", it => it.claims.put("1", verified), in_time).contains(rule)

  state.claims.put("1", made)
  expect broken(state, "olga", it => it.claims.put("1", verified), in_time) == ""
  expect broken(state, outsider, it => it.claims.put("1", verified), in_time).contains(rule)
  expect broken(state, outsider, it => it.claims.remove("1"), in_time).contains(rule)

  // A family can't change a claim and keep its verdict.
  state.claims.put("1", verified)
  bolder = PriorityClaim { ..verified, ground: :in_care }
  expect broken(state, "family of bo", it => it.claims.put("1", bolder), in_time).contains(rule)
}
