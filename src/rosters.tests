import server/scenarios
import ./paging { PageSize }
import ./sample { child_id, Few, school_id }
import ./state { Child, Means, Place, School }
import ./district {
  admit_from_waiting_list, applicant, decide_appeal, officer, run_match, school_with_seats,
  with_server,
}

test "a school sees its own children, and not those it turned away" with scenarios {
  with_server(() => {
    (oak, elm) = (school_with_seats("Oak", 1), school_with_seats("Elm", 1))
    (ann, _) = (applicant("Ann", 100, [oak]), applicant("Bo", 200, [oak, elm]))
    path = "/schools/{oak.id}/roster"
    expect oak.client.get(path).int_at("items.size") == 0
    run_match()
    for client in [oak.client, officer()] {
      expect client.get(path).json_at("items") == "[\{\"id\":\"{ann.id}\",\"name\":\"Ann\"}]"
    }

    expect elm.client.get(path).status() == 403 and ann.family.get(path).status() == 403
  })
}

// A proof can't follow a roster's walk when `places` differs, so the rest of these are only tested.
test "a roster is in the order of enrollment, however a seat was won" with scenarios {
  is_by_appeal = each(false, true)
  with_server(() => {
    oak = school_with_seats("Oak", 2)
    (ann, ben) = (applicant("Ann", 300, [oak]), applicant("Ben", 100, [oak]))
    cal = applicant("Cal", 200, [oak])
    run_match()
    expect ben.is_at(oak) and cal.is_at(oak) and cal.withdraw().status() == 204
    won = if is_by_appeal {
      decide_appeal(ann.appeal(oak), "upheld")
    } else {
      admit_from_waiting_list(oak)
    }

    expect won.status() == 200

    path = "/schools/{oak.id}/roster"
    entries = [Entry { id: ann.id, name: "Ann" }, Entry { id: ben.id, name: "Ben" }]
    expect oak.client.get(path).json_at("items") == json.encode(entries)

    first = oak.client.get("{path}?limit=1")
    second = oak.client.get("{path}?limit=1&from={first.text_at("next")}")
    expect first.json_at("items") == json.encode(entries[..1])
    expect second.json_at("items") == json.encode(entries[1..]) and second.json_at("next") == "null"
  })
}

// Children are enrolled in the order of `places`, and each has a place at that school by that
// means.
fn with_places(places: [(Few, Means)]) -> State {
  var state = State {}
  for school in 0..3 {
    state.schools.insert(school_id(school), School { name: "A school" })
  }

  for number, (school, means) in places {
    state.children.insert(child_id(number), Child {
      family: "a family",
      name: "Child {9 - number}",
    })

    state.places.insert(child_id(number), Place { school: school_id(school), means })
  }

  state
}

type SmallPage = PageSize where it <= 9

test "no page of any roster, nor its cursor, depends on how the places were won" (
  places: [(Few, Means); 8],
  school: Few,
  limit: SmallPage,
) {
  real = with_places(places)
  all_matched = with_places(places.map(((at, _)) => (at, Means.by_match)))
  var wanted = Wanted { limit }, listed = List<Text>()
  loop {
    page = roster(real, school_id(school), wanted)
    expect page == roster(all_matched, school_id(school), wanted)
    listed.append(page.items.map(entry => copy entry.id))
    wanted.from = page.next else break
  }

  expect listed == List.filled_by(8, at => at).filter(at => places[at].0 == school).map(child_id)
}
