import server/scenarios
import server/two_worlds
import ./district {
  add_extra_seat, admit_from_waiting_list, applicant, decide_appeal, enroll, Holder, Pupil, officer,
  run_match, school_with_seats, with_server,
}

test "a school sees its own children, and not those it turned away" with scenarios {
  with_server(() => {
    (oak, elm) = (school_with_seats("Oak", 1), school_with_seats("Elm", 1))
    (ann, _) = (applicant("Ann", 100, [oak]), applicant("Bo", 200, [oak, elm]))
    path = "/schools/{oak.id}/roster"
    expect oak.client.get(path).int_at("items.size") == 0
    run_match()
    for client in [oak.client, officer()] {
      expect client.get(path).json_at("items") == "[\{\"id\":\"{ann.id}\",\"name\":\"Ann\"}]"
    }

    expect elm.client.get(path).status() == 403 and ann.family.get(path).status() == 403
  })
}

fn pose_as_family(school: Holder, pupil: Pupil) {
  posing = Pupil { ..pupil, family: school.client }
  replies = [
    posing.rank([school]),
    posing.claim_priority(school, "sibling"),
    posing.appeal(school),
    posing.withdraw(),
  ]
  expect replies.all(reply => reply.status() == 403)
}

// This runs in two worlds. The schools then try every route, and the test fails if they're
// sent anything different.
test "no school can tell a first choice from a last resort" with scenarios {
  set_time_limit(5m)
  is_matched = each(false, true)
  two_worlds.run(with_server, worlds => {
    (oak, elm) = (school_with_seats("Oak", 1), school_with_seats("Elm", 1))
    (_, bo) = (applicant("Ann", 100, [oak]), enroll("Bo", 200))
    _ = worlds.secretly_either(
      owner: bo.family,
      outsiders: [oak.client, elm.client],
      () => bo.rank([elm, oak]),
      () => bo.rank([oak, elm]),
    )

    if is_matched { run_match() }
    for school in [oak, elm] { pose_as_family(school, bo) }
  })
}

test "a school can't tell a child who has withdrawn from one who left for a higher choice"
    with scenarios {
  set_time_limit(5m)
  two_worlds.run(with_server, worlds => {
    (oak, elm) = (school_with_seats("Oak", 0), school_with_seats("Elm", 1))
    ann = applicant("Ann", 100, [oak, elm])
    run_match()
    _ = add_extra_seat(oak)
    made = ann.appeal(oak)
    _ = worlds.secretly_either(
      owner: ann.family,
      outsiders: [elm.client],
      () => ann.withdraw(),
      () => decide_appeal(made, "upheld"),
    )

    pose_as_family(elm, ann)
  })
}

// A proof can't follow a roster's walk when `places` differs, so this is only tested.
test "a school can't tell a child who was waiting for it from one who appealed" with scenarios {
  set_time_limit(5m)
  two_worlds.run(with_server, worlds => {
    oak = school_with_seats("Oak", 1)
    (ann, bo) = (applicant("Ann", 100, [oak]), applicant("Bo", 200, [oak]))
    run_match()
    _ = ann.withdraw()
    made = bo.appeal(oak)
    _ = worlds.secretly_either(
      owner: bo.family,
      outsiders: [oak.client],
      () => admit_from_waiting_list(oak),
      () => decide_appeal(made, "upheld"),
    )

    expect bo.is_at(oak)
    pose_as_family(oak, bo)
  })
}
