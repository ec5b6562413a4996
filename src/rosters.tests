import server/scenarios
import server/two_worlds
import ./paging { PageSize }
import ./sample { child_id, Few, school_id }
import ./state { Child, Means, Place, School }
import ./district {
  add_extra_seat, admit_from_waiting_list, applicant, decide_appeal, enroll, Holder, Pupil, officer,
  run_match, school_with_seats, with_server,
}

test "a school sees its own children, and not those it turned away" with scenarios {
  with_server(() => {
    (oak, elm) = (school_with_seats("Oak", 1), school_with_seats("Elm", 1))
    (ann, _) = (applicant("Ann", 100, [oak]), applicant("Bo", 200, [oak, elm]))
    path = "/schools/{oak.id}/roster"
    expect oak.client.get(path).int_at("items.size") == 0
    run_match()
    for client in [oak.client, officer()] {
      expect client.get(path).json_at("items") == "[\{\"id\":\"{ann.id}\",\"name\":\"Ann\"}]"
    }

    expect elm.client.get(path).status() == 403 and ann.family.get(path).status() == 403
  })
}

fn pose_as_family(school: Holder, pupil: Pupil) {
  posing = Pupil { ..pupil, family: school.client }
  replies = [
    posing.rank([school]),
    posing.claim_priority(school, "sibling"),
    posing.appeal(school),
    posing.choose_late([school]),
    posing.withdraw(),
    posing.undo_withdrawal(),
  ]
  expect replies.all(reply => reply.status() == 403)
}

// This runs in two worlds. The schools then try every route, and the test fails if they're
// sent anything different.
test "no school can tell a first choice from a last resort" with scenarios {
  set_time_limit(5m)
  is_matched = each(false, true)
  two_worlds.run(with_server, worlds => {
    (oak, elm) = (school_with_seats("Oak", 1), school_with_seats("Elm", 1))
    (_, bo) = (applicant("Ann", 100, [oak]), enroll("Bo", 200))
    _ = worlds.secretly_either(
      owner: bo.family,
      outsiders: [oak.client, elm.client],
      () => bo.rank([elm, oak]),
      () => bo.rank([oak, elm]),
    )

    if is_matched { run_match() }
    for school in [oak, elm] { pose_as_family(school, bo) }
  })
}

test "a school can't tell a child who has withdrawn from one who left for a higher choice"
    with scenarios {
  set_time_limit(5m)
  two_worlds.run(with_server, worlds => {
    (oak, elm) = (school_with_seats("Oak", 0), school_with_seats("Elm", 1))
    ann = applicant("Ann", 100, [oak, elm])
    run_match()
    _ = add_extra_seat(oak)
    made = ann.appeal(oak)
    _ = worlds.secretly_either(
      owner: ann.family,
      outsiders: [elm.client],
      () => ann.withdraw(),
      () => decide_appeal(made, "upheld"),
    )

    pose_as_family(elm, ann)
  })
}

// A proof can't follow a roster's walk when `places` differs, so the rest of these are only tested.
test "a school can't tell a child who was waiting for it from one who appealed" with scenarios {
  set_time_limit(5m)
  two_worlds.run(with_server, worlds => {
    oak = school_with_seats("Oak", 1)
    (ann, bo) = (applicant("Ann", 100, [oak]), applicant("Bo", 200, [oak]))
    run_match()
    _ = ann.withdraw()
    made = bo.appeal(oak)
    _ = worlds.secretly_either(
      owner: bo.family,
      outsiders: [oak.client],
      () => admit_from_waiting_list(oak),
      () => decide_appeal(made, "upheld"),
    )

    expect bo.is_at(oak)
    pose_as_family(oak, bo)
  })
}

test "a roster is in the order of enrollment, however a seat was won" with scenarios {
  is_by_appeal = each(false, true)
  with_server(() => {
    oak = school_with_seats("Oak", 2)
    (ann, ben) = (applicant("Ann", 300, [oak]), applicant("Ben", 100, [oak]))
    cal = applicant("Cal", 200, [oak])
    run_match()
    expect ben.is_at(oak) and cal.is_at(oak) and cal.withdraw().status() == 204
    won = if is_by_appeal {
      decide_appeal(ann.appeal(oak), "upheld")
    } else {
      admit_from_waiting_list(oak)
    }

    expect won.status() == 200

    path = "/schools/{oak.id}/roster"
    entries = [Entry { id: ann.id, name: "Ann" }, Entry { id: ben.id, name: "Ben" }]
    expect oak.client.get(path).json_at("items") == json.encode(entries)

    first = oak.client.get("{path}?limit=1")
    second = oak.client.get("{path}?limit=1&from={first.text_at("next")}")
    expect first.json_at("items") == json.encode(entries[..1])
    expect second.json_at("items") == json.encode(entries[1..]) and second.json_at("next") == "null"
  })
}

// Children are enrolled in the order of `places`, and each has a place at that school by that
// means.
fn with_places(places: [(Few, Means)]) -> State {
  var state = State {}
  for school in 0..3 {
    state.schools.insert(school_id(school), School { name: "A school" })
  }

  for number, (school, means) in places {
    state.children.insert(child_id(number), Child {
      family: "a family",
      name: "Child {9 - number}",
    })

    state.places.insert(child_id(number), Place { school: school_id(school), means })
  }

  state
}

type SmallPage = PageSize where it <= 9

test "no page of any roster, nor its cursor, depends on how the places were won" (
  places: [(Few, Means); 8],
  school: Few,
  limit: SmallPage,
) {
  real = with_places(places)
  all_matched = with_places(places.map(((at, _)) => (at, Means.by_match)))
  var wanted = Wanted { limit }, listed = List<Text>()
  loop {
    page = roster(real, school_id(school), wanted)
    expect page == roster(all_matched, school_id(school), wanted)
    listed.append(page.items.map(entry => copy entry.id))
    wanted.from = page.next else break
  }

  expect listed == List.filled_by(8, at => at).filter(at => places[at].0 == school).map(child_id)
}
