import server/scenarios
import ./district {
  add_school, admit_from_waiting_list, applicant, enroll, LargerDistrict, matched_larger_district,
  officer, pass_deadline, Pupil, refusal, school_with_seats, unplaced_names, with_server,
}

test "a family can change its ranking until the deadline" with scenarios {
  with_server(() => {
    (oak, elm) = (school_with_seats("Oak", 1), school_with_seats("Elm", 1))
    ann = applicant("Ann", 100, [oak, elm])
    expect ann.rank([elm, oak]).status() == 204
    pass_deadline()
    expect refusal(ann.rank([oak])) == "409 closed"
    expect ann.application().json_at("ranking") == json.encode([elm.id, oak.id])
    expect officer().get("/children").text_at("items.0.ranking.0") == elm.id
  })
}

test "a ranking names published schools, once each" with scenarios {
  with_server(() => {
    (oak, ann) = (school_with_seats("Oak", 1), enroll("Ann", 100))
    expect refusal(ann.rank([oak, oak])) == "400 repeated_school"
    expect refusal(ann.rank([oak, add_school("Elm")])) == "400 unknown_school"
    expect ann.application().int_at("ranking.size") == 0
  })
}

test "nobody else ranks for a family, and neither a school nor another family reads it"
    with scenarios {
  with_server(() => {
    oak = school_with_seats("Oak", 1)
    (ann, bo) = (applicant("Ann", 100, [oak]), enroll("Bo", 200))
    for (client, status) in [(bo.family, 404), (oak.client, 403)] {
      intruder = Pupil { ..ann, family: client }
      expect intruder.rank([]).status() == status and intruder.application().status() == status
    }

    expect Pupil { ..ann, family: officer() }.rank([]).status() == 403
  })
}

test "a child is listed as unplaced unless they were withdrawn and have made no late choice since"
    with scenarios {
  with_server(() => {
    expect refusal(officer().get("/unplaced")) == "409 not_matched"
    LargerDistrict { elm, yew, ann, cal, dee, .. } = matched_larger_district()
    expect unplaced_names() == ["Cal", "Dee", "Eve"]
    expect officer().get("/unplaced").json_at("items.0") == cal.application().body
    expect cal.family.get("/unplaced").status() == 403

    _ = dee.withdraw()
    expect dee.choose_late([elm]).status() == 409 and unplaced_names() == ["Cal", "Eve"]
    _ = dee.choose_late([yew])
    expect unplaced_names() == ["Cal", "Dee", "Eve"] and dee.waits_for([yew])
    expect admit_from_waiting_list(yew).text_at("child") == dee.id
    expect unplaced_names() == ["Cal", "Eve"]

    for pupil in [ann, dee] { _ = pupil.withdraw() }
    expect unplaced_names() == ["Cal", "Eve"]
  })
}
