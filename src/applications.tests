import server/scenarios
import server/two_worlds
import ./district {
  add_school, applicant, enroll, Holder, officer, pass_deadline, Pupil, refusal, run_match,
  seats_of, school_with_seats, with_server,
}

test "a family can change its ranking until the deadline" with scenarios {
  with_server(() => {
    (oak, elm) = (school_with_seats("Oak", 1), school_with_seats("Elm", 1))
    ann = applicant("Ann", 100, [oak, elm])
    expect ann.rank([elm, oak]).status() == 204
    pass_deadline()
    expect refusal(ann.rank([oak])) == "409 closed"
    expect ann.application().json_at("ranking") == json.encode([elm.id, oak.id])
    expect officer().get("/children").text_at("items.0.ranking.0") == elm.id
  })
}

test "a ranking names published schools, once each" with scenarios {
  with_server(() => {
    (oak, ann) = (school_with_seats("Oak", 1), enroll("Ann", 100))
    expect refusal(ann.rank([oak, oak])) == "400 repeated_school"
    expect refusal(ann.rank([oak, add_school("Elm")])) == "400 unknown_school"
    expect ann.application().int_at("ranking.size") == 0
  })
}

test "nobody else ranks for a family, and neither a school nor another family reads it"
    with scenarios {
  with_server(() => {
    oak = school_with_seats("Oak", 1)
    (ann, bo) = (applicant("Ann", 100, [oak]), enroll("Bo", 200))
    for (client, status) in [(bo.family, 404), (oak.client, 403)] {
      intruder = Pupil { ..ann, family: client }
      expect intruder.rank([]).status() == status and intruder.application().status() == status
    }

    expect Pupil { ..ann, family: officer() }.rank([]).status() == 403
  })
}

test "withdrawing gives up the place, the waiting lists and the appeals" with scenarios {
  with_server(() => {
    (oak, elm) = (school_with_seats("Oak", 0), school_with_seats("Elm", 1))
    ann = applicant("Ann", 100, [oak, elm])
    expect refusal(ann.withdraw()) == "409 not_matched"
    run_match()
    _ = ann.appeal(oak)
    expect Pupil { ..ann, family: officer() }.withdraw().status() == 403
    expect ann.withdraw().status() == 204
    expect ann.is_unplaced() and ann.application().int_at("waiting_for.size") == 0
    expect ann.appeal_statuses() == ["withdrawn"]
    expect seats_of(elm) == `{"capacity":1,"extra":0,"placed":0}`
  })
}

// Sends the writes that work in only one phase, for which two_worlds can't find arguments.
fn pry(outsider: Pupil, pupil: Pupil, school: Holder) {
  posing = Pupil { ..pupil, family: outsider.family }
  replies = [posing.claim_priority(school, "sibling"), posing.appeal(school), posing.withdraw()]
  expect replies.all(reply => reply.status() == 404)
}

// Each of these runs in two worlds. The outsiders then try every route, and the test fails if
// they're sent anything different, even a count or a refusal.
test "neither another family nor the school can tell that we have claimed priority" with scenarios {
  set_time_limit(5m)
  two_worlds.run(with_server, worlds => {
    oak = school_with_seats("Oak", 1)
    (ann, bo) = (applicant("Ann", 100, [oak]), applicant("Bo", 200, [oak]))
    _ = worlds.secretly(
      owner: ann.family,
      outsiders: [bo.family, oak.client],
      () => ann.claim_priority(oak, "medical_need"),
    )

    pry(bo, ann, oak)
  })
}

test "another family can't tell how we ranked the schools" with scenarios {
  set_time_limit(5m)
  two_worlds.run(with_server, worlds => {
    (oak, elm) = (school_with_seats("Oak", 1), school_with_seats("Elm", 1))
    (ann, bo) = (enroll("Ann", 100), applicant("Bo", 200, [oak, elm]))
    _ = worlds.secretly_either(
      owner: ann.family,
      outsiders: [bo.family],
      () => ann.rank([oak, elm]),
      () => ann.rank([elm]),
    )

    pry(bo, ann, oak)
  })
}

test "neither another family nor the school can tell that we have appealed" with scenarios {
  set_time_limit(5m)
  two_worlds.run(with_server, worlds => {
    oak = school_with_seats("Oak", 0)
    (ann, bo) = (applicant("Ann", 100, [oak]), applicant("Bo", 200, [oak]))
    run_match()
    _ = bo.appeal(oak)
    _ = worlds.secretly(
      owner: ann.family,
      outsiders: [bo.family, oak.client],
      () => ann.appeal(oak),
    )

    pry(bo, ann, oak)
  })
}
