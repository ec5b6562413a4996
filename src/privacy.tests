// Each of these runs in two worlds, which differ in one family's secret. The outsiders then try
// every route, and the test fails if they're sent anything different, even a count or a refusal.
import server/scenarios { TestClient }
import server/two_worlds
import ./district {
  add_extra_seat, admit_from_waiting_list, applicant, decide_appeal, enroll, Holder, Pupil,
  run_match, school_with_seats, with_server,
}

// Sends the writes that work in only one phase, for which two_worlds can't find arguments.
fn pose_as_family(outsider: TestClient, pupil: Pupil, school: Holder, refused_with: Int) {
  posing = Pupil { ..pupil, family: outsider }
  replies = [
    posing.rank([school]),
    posing.claim_priority(school, "sibling"),
    posing.appeal(school),
    posing.choose_late([school]),
    posing.withdraw(),
    posing.undo_withdrawal(),
  ]
  expect replies.all(reply => reply.status() == refused_with)
}

test "no school can tell a first choice from a last resort" with scenarios {
  set_time_limit(5m)
  is_matched = each(false, true)
  two_worlds.run(with_server, worlds => {
    (oak, elm) = (school_with_seats("Oak", 1), school_with_seats("Elm", 1))
    (_, bo) = (applicant("Ann", 100, [oak]), enroll("Bo", 200))
    _ = worlds.secretly_either(
      owner: bo.family,
      outsiders: [oak.client, elm.client],
      () => bo.rank([elm, oak]),
      () => bo.rank([oak, elm]),
    )

    if is_matched { run_match() }
    for school in [oak, elm] { pose_as_family(school.client, bo, school, refused_with: 403) }
  })
}

test "a school can't tell a child who has withdrawn from one who left for a higher choice"
    with scenarios {
  set_time_limit(5m)
  two_worlds.run(with_server, worlds => {
    (oak, elm) = (school_with_seats("Oak", 0), school_with_seats("Elm", 1))
    ann = applicant("Ann", 100, [oak, elm])
    run_match()
    _ = add_extra_seat(oak)
    made = ann.appeal(oak)
    _ = worlds.secretly_either(
      owner: ann.family,
      outsiders: [elm.client],
      () => ann.withdraw(),
      () => decide_appeal(made, "upheld"),
    )

    pose_as_family(elm.client, ann, elm, refused_with: 403)
  })
}

// A proof can't follow a roster's walk when `places` differs, so this is only tested.
test "a school can't tell a child who was waiting for it from one who appealed" with scenarios {
  set_time_limit(5m)
  two_worlds.run(with_server, worlds => {
    oak = school_with_seats("Oak", 1)
    (ann, bo) = (applicant("Ann", 100, [oak]), applicant("Bo", 200, [oak]))
    run_match()
    _ = ann.withdraw()
    made = bo.appeal(oak)
    _ = worlds.secretly_either(
      owner: bo.family,
      outsiders: [oak.client],
      () => admit_from_waiting_list(oak),
      () => decide_appeal(made, "upheld"),
    )

    expect bo.is_at(oak)
    pose_as_family(oak.client, bo, oak, refused_with: 403)
  })
}

test "neither another family nor the school can tell that we have claimed priority" with scenarios {
  set_time_limit(5m)
  two_worlds.run(with_server, worlds => {
    oak = school_with_seats("Oak", 1)
    (ann, bo) = (applicant("Ann", 100, [oak]), applicant("Bo", 200, [oak]))
    _ = worlds.secretly(
      owner: ann.family,
      outsiders: [bo.family, oak.client],
      () => ann.claim_priority(oak, "medical_need"),
    )

    pose_as_family(bo.family, ann, oak, refused_with: 404)
  })
}

test "another family can't tell how we ranked the schools" with scenarios {
  set_time_limit(5m)
  two_worlds.run(with_server, worlds => {
    (oak, elm) = (school_with_seats("Oak", 1), school_with_seats("Elm", 1))
    (ann, bo) = (enroll("Ann", 100), applicant("Bo", 200, [oak, elm]))
    _ = worlds.secretly_either(
      owner: ann.family,
      outsiders: [bo.family],
      () => ann.rank([oak, elm]),
      () => ann.rank([elm]),
    )

    pose_as_family(bo.family, ann, oak, refused_with: 404)
  })
}

test "neither another family nor the school can tell that we have appealed" with scenarios {
  set_time_limit(5m)
  two_worlds.run(with_server, worlds => {
    oak = school_with_seats("Oak", 0)
    (ann, bo) = (applicant("Ann", 100, [oak]), applicant("Bo", 200, [oak]))
    run_match()
    _ = bo.appeal(oak)
    _ = worlds.secretly(
      owner: ann.family,
      outsiders: [bo.family, oak.client],
      () => ann.appeal(oak),
    )

    pose_as_family(bo.family, ann, oak, refused_with: 404)
  })
}
