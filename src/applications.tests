import tasks
import server/scenarios
import server/two_worlds
import ./district {
  add_school, admit_from_waiting_list, applicant, decide_appeal, enroll, Holder, ids_of,
  matched_village, officer, pass_deadline, Pupil, refusal, run_match, seats_of, school_with_seats,
  unplaced_names, Village, with_server,
}

test "a family can change its ranking until the deadline" with scenarios {
  with_server(() => {
    (oak, elm) = (school_with_seats("Oak", 1), school_with_seats("Elm", 1))
    ann = applicant("Ann", 100, [oak, elm])
    expect ann.rank([elm, oak]).status() == 204
    pass_deadline()
    expect refusal(ann.rank([oak])) == "409 closed"
    expect ann.application().json_at("ranking") == json.encode([elm.id, oak.id])
    expect officer().get("/children").text_at("items.0.ranking.0") == elm.id
  })
}

test "a ranking names published schools, once each" with scenarios {
  with_server(() => {
    (oak, ann) = (school_with_seats("Oak", 1), enroll("Ann", 100))
    expect refusal(ann.rank([oak, oak])) == "400 repeated_school"
    expect refusal(ann.rank([oak, add_school("Elm")])) == "400 unknown_school"
    expect ann.application().int_at("ranking.size") == 0
  })
}

test "nobody else ranks for a family, and neither a school nor another family reads it"
    with scenarios {
  with_server(() => {
    oak = school_with_seats("Oak", 1)
    (ann, bo) = (applicant("Ann", 100, [oak]), enroll("Bo", 200))
    for (client, status) in [(bo.family, 404), (oak.client, 403)] {
      intruder = Pupil { ..ann, family: client }
      expect intruder.rank([]).status() == status and intruder.application().status() == status
    }

    expect Pupil { ..ann, family: officer() }.rank([]).status() == 403
  })
}

test "withdrawing gives up the place, the waiting lists and the appeals" with scenarios {
  with_server(() => {
    (oak, elm) = (school_with_seats("Oak", 0), school_with_seats("Elm", 1))
    ann = applicant("Ann", 100, [oak, elm])
    expect refusal(ann.withdraw()) == "409 not_matched"
    run_match()
    _ = ann.appeal(oak)
    expect Pupil { ..ann, family: officer() }.withdraw().status() == 403
    expect ann.withdraw().status() == 204
    expect ann.is_unplaced() and ann.application().int_at("waiting_for.size") == 0
    expect ann.appeal_statuses() == ["withdrawn"]
    expect seats_of(elm) == `{"capacity":1,"extra":0,"placed":0}`
  })
}

test "late choices are for a child with no place, and name schools that are new to them"
    with scenarios {
  with_server(() => {
    Village { elm, ash, yew, ben, cal, dee, .. } = matched_village()
    expect refusal(ben.choose_late([ash])) == "409 already_placed"
    expect refusal(cal.choose_late([ash, ash])) == "400 repeated_school"
    expect refusal(cal.choose_late([ash, elm])) == "409 already_chosen"
    expect cal.application().json_at("late_choices") == "[]"
    expect Pupil { ..cal, family: officer() }.choose_late([ash]).status() == 403
    expect Pupil { ..cal, family: dee.family }.choose_late([ash]).status() == 404

    expect cal.choose_late([ash]).status() == 204
    expect cal.family.delete("/children/{cal.id}/waiting-lists/{ash.id}").status() == 204
    expect refusal(cal.choose_late([ash])) == "409 already_chosen"
    expect cal.choose_late([yew]).status() == 204
    expect cal.application().json_at("late_choices") == ids_of([ash, yew])
  })
}

test "late choices get the first refusal that applies" with scenarios {
  with_server(() => {
    (oak, elm) = (school_with_seats("Oak", 1), school_with_seats("Elm", 1))
    ann = applicant("Ann", 100, [oak])
    expect refusal(ann.choose_late([elm])) == "409 not_matched"
    expect refusal(ann.choose_late([])) == "409 not_matched"
    run_match()

    _ = decide_appeal(ann.appeal_to_stop_waiting(elm), "upheld")
    expect refusal(ann.choose_late([])) == "400 no_schools"
    expect refusal(ann.choose_late([oak, add_school("Ash")])) == "400 unknown_school"
    expect refusal(ann.choose_late([oak])) == "409 already_placed"
    _ = ann.withdraw()
    expect refusal(ann.choose_late([oak])) == "409 left_waiting_lists"
  })
}

test "a child can have 30 late choices beside their ranking, even if two requests race"
    with scenarios {
  with_server(() => {
    full = List.filled_by(32, at => school_with_seats("School {at}", 0))
    ann = applicant("Ann", 100, full[31..])
    run_match()
    expect ann.choose_late(full[..31]).status() == 400
    expect ann.choose_late(full[..29]).status() == 204
    expect refusal(ann.choose_late(full[28..31])) == "409 already_chosen"
    expect refusal(ann.choose_late(full[29..31])) == "409 too_many"

    replies = tasks.map_index(2, at => ann.choose_late([full[29 + at]]))
    expect replies.filter(reply => reply.status() != 204).map(refusal) == ["409 too_many"]
    expect ann.application().int_at("waiting_for.size") == 31
  })
}

test "a child is listed as unplaced unless they were withdrawn and have made no late choice since"
    with scenarios {
  with_server(() => {
    expect refusal(officer().get("/unplaced")) == "409 not_matched"
    Village { elm, yew, ann, cal, dee, .. } = matched_village()
    expect unplaced_names() == ["Cal", "Dee", "Eve"]
    expect officer().get("/unplaced").json_at("items.0") == cal.application().body
    expect cal.family.get("/unplaced").status() == 403

    _ = dee.withdraw()
    expect dee.choose_late([elm]).status() == 409 and unplaced_names() == ["Cal", "Eve"]
    _ = dee.choose_late([yew])
    expect unplaced_names() == ["Cal", "Dee", "Eve"] and dee.waits_for([yew])
    expect admit_from_waiting_list(yew).text_at("child") == dee.id
    expect unplaced_names() == ["Cal", "Eve"]

    for pupil in [ann, dee] { _ = pupil.withdraw() }
    expect unplaced_names() == ["Cal", "Eve"]
  })
}

// Sends the writes that work in only one phase, for which two_worlds can't find arguments.
fn pry(outsider: Pupil, pupil: Pupil, school: Holder) {
  posing = Pupil { ..pupil, family: outsider.family }
  replies = [
    posing.claim_priority(school, "sibling"),
    posing.appeal(school),
    posing.choose_late([school]),
    posing.withdraw(),
  ]
  expect replies.all(reply => reply.status() == 404)
}

// Each of these runs in two worlds. The outsiders then try every route, and the test fails if
// they're sent anything different, even a count or a refusal.
test "neither another family nor the school can tell that we have claimed priority" with scenarios {
  set_time_limit(5m)
  two_worlds.run(with_server, worlds => {
    oak = school_with_seats("Oak", 1)
    (ann, bo) = (applicant("Ann", 100, [oak]), applicant("Bo", 200, [oak]))
    _ = worlds.secretly(
      owner: ann.family,
      outsiders: [bo.family, oak.client],
      () => ann.claim_priority(oak, "medical_need"),
    )

    pry(bo, ann, oak)
  })
}

test "another family can't tell how we ranked the schools" with scenarios {
  set_time_limit(5m)
  two_worlds.run(with_server, worlds => {
    (oak, elm) = (school_with_seats("Oak", 1), school_with_seats("Elm", 1))
    (ann, bo) = (enroll("Ann", 100), applicant("Bo", 200, [oak, elm]))
    _ = worlds.secretly_either(
      owner: ann.family,
      outsiders: [bo.family],
      () => ann.rank([oak, elm]),
      () => ann.rank([elm]),
    )

    pry(bo, ann, oak)
  })
}

test "neither another family nor the school can tell that we have appealed" with scenarios {
  set_time_limit(5m)
  two_worlds.run(with_server, worlds => {
    oak = school_with_seats("Oak", 0)
    (ann, bo) = (applicant("Ann", 100, [oak]), applicant("Bo", 200, [oak]))
    run_match()
    _ = bo.appeal(oak)
    _ = worlds.secretly(
      owner: ann.family,
      outsiders: [bo.family, oak.client],
      () => ann.appeal(oak),
    )

    pry(bo, ann, oak)
  })
}
