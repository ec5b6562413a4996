import ../sample

test "copies in older data can still be decided" {
  var state = State {}
  row = PriorityClaim { child: "ann", school: "oak", ground: :sibling, evidence: "A letter." }
  for id in ["1", "2", "3"] { state.claims.insert(id, row) }
  verdicts: List<(Text, ClaimVerdict)> = [
    ("1", :verified),
    ("2", :verified),
    ("2", :verified),
    ("3", :rejected),
    ("3", :rejected),
  ]
  for (id, status) in verdicts {
    expect decide_claim(edit state, id, status, sample.ruling()).status == status
  }

  expect decide_claim(edit state, "3", :verified, sample.ruling()) fails error.Error {
    status: 409,
    ..,
  }
}
