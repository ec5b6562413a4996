import server/scenarios
import ./district {
  add_school, applicant, enroll, officer, pass_deadline, Pupil, refusal, run_match, seats_of,
  school_with_seats, with_server,
}

test "a family can change its ranking until the deadline" with scenarios {
  with_server(() => {
    (oak, elm) = (school_with_seats("Oak", 1), school_with_seats("Elm", 1))
    ann = applicant("Ann", 100, [oak, elm])
    expect ann.rank([elm, oak]).status() == 204
    pass_deadline()
    expect refusal(ann.rank([oak])) == "409 closed"
    expect ann.application().json_at("ranking") == json.encode([elm.id, oak.id])
    expect officer().get("/children").text_at("items.0.ranking.0") == elm.id
  })
}

test "a ranking names published schools, once each" with scenarios {
  with_server(() => {
    (oak, ann) = (school_with_seats("Oak", 1), enroll("Ann", 100))
    expect refusal(ann.rank([oak, oak])) == "400 repeated_school"
    expect refusal(ann.rank([oak, add_school("Elm")])) == "400 unknown_school"
    expect ann.application().int_at("ranking.size") == 0
  })
}

test "nobody else ranks for a family, and neither a school nor another family reads it"
    with scenarios {
  with_server(() => {
    oak = school_with_seats("Oak", 1)
    (ann, bo) = (applicant("Ann", 100, [oak]), enroll("Bo", 200))
    for (client, status) in [(bo.family, 404), (oak.client, 403)] {
      intruder = Pupil { ..ann, family: client }
      expect intruder.rank([]).status() == status and intruder.application().status() == status
    }

    expect Pupil { ..ann, family: officer() }.rank([]).status() == 403
  })
}

test "withdrawing gives up the place, the waiting lists and the appeals" with scenarios {
  with_server(() => {
    (oak, elm) = (school_with_seats("Oak", 0), school_with_seats("Elm", 1))
    ann = applicant("Ann", 100, [oak, elm])
    expect refusal(ann.withdraw()) == "409 not_matched"
    run_match()
    _ = ann.appeal(oak)
    expect Pupil { ..ann, family: officer() }.withdraw().status() == 403
    expect ann.withdraw().status() == 204
    expect ann.is_unplaced() and ann.application().int_at("waiting_for.size") == 0
    expect ann.appeal_statuses() == ["withdrawn"]
    expect seats_of(elm) == `{"capacity":1,"extra":0,"placed":0}`
  })
}
