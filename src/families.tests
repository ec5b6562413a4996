import json
import tasks
import server/scenarios { kill, start }
import ./district {
  add_school, District, enroll, family_details, matched_district, officer, open_district,
  post_clearing, Pupil, refusal, run_match, with_server,
}

test "only a family and the officers see its details" with scenarios {
  with_server(() => {
    (ann, bo, oak) = (enroll("Ann", 100), enroll("Bo", 200), add_school("Oak"))
    path = "/families/{ann.family_id}"
    expect ann.family.get(path).text_at("children.0.name") == "Ann"
    expect officer().get("/families").int_at("items.1.home.east") == 200
    expect bo.family.get(path).status() == 404 and bo.family.get("/families").status() == 403
    expect oak.client.get(path).status() == 403
  })
}

test "only an officer changes a home or adds a child" with scenarios {
  with_server(() => {
    ann = enroll("Ann", 100)
    path = "/families/{ann.family_id}"
    expect ann.family.put(path, family_details("Ames", 1)).status() == 403
    expect ann.family.post("{path}/children", `{"name":"Ann again"}`).status() == 403
    expect officer().post("/families/nobody/children", `{"name":"Cy"}`).status() == 404

    expect officer().put(path, family_details("Ames", -1)).status() == 400
    expect officer().put(path, family_details("Ames", 50)).status() == 200
    expect ann.family.get(path).int_at("home.east") == 50
  })
}

fn Pupil.add_sibling(self, name: Str) -> scenarios.Reply {
  officer().post("/families/{@family_id}/children", json.object().put("name", name).finish())
}

fn Pupil.family_size(self) -> Int {
  @family.get("/families/{@family_id}").int_at("children.size")
}

test "a family can't have two children of exactly the same name" with scenarios {
  with_server(() => {
    District { ann, ben, .. } = matched_district()
    expect refusal(ann.add_sibling("Ann")) == "409 already_enrolled" and ann.family_size() == 1
    for name in ["Ann B", "ann", "Ann "] { expect ann.add_sibling(name).status() == 201 }
    expect ben.add_sibling("Ann").status() == 201
  })
}

test "a name can have 400 bytes, however few characters that is" with scenarios {
  with_server(() => {
    (ann, longest) = (matched_district().ann, "é".repeat(200))
    expect ann.add_sibling(longest).status() == 201
    expect ann.add_sibling("{longest}a").status() == 400
  })
}

test "of eight requests at once to add the same child, one does" with scenarios {
  with_server(() => {
    cal = matched_district().cal
    replies = simulate(only: [], () => tasks.map_index(8, _ => cal.add_sibling("Zoe")))
    expect replies.filter(reply => reply.status() != 201).map(refusal)
      == List.filled(7, "409 already_enrolled")
    expect cal.family_size() == 2
  })
}

test "a retry of adding a child gets its first answer" with scenarios {
  with_server(() => {
    ann = enroll("Ann", 100)
    (path, zoe) = ("/families/{ann.family_id}/children", `{"name":"Zoe"}`)
    keyed = officer().with_header("idempotency-key", "zoe")
    (first, retry) = (keyed.post(path, zoe), keyed.post(path, zoe))
    expect retry.status() == 201 and retry.body == first.body and ann.family_size() == 2
  })
}

fn Pupil.correct_home(self, distance: Int) -> scenarios.Reply {
  officer().put("/families/{@family_id}", family_details("A family", distance))
}

test "a late family's home can be corrected, which reorders the lists but moves nobody"
    with scenarios {
  with_server(() => {
    elm = matched_district().elm
    (dee, eve) = (enroll("Dee", 5_000), enroll("Eve", 900))
    for pupil in [dee, eve] { expect pupil.choose_late([elm]).status() == 204 }
    expect dee.position_at(elm) == 2
    expect dee.correct_home(500).status() == 200 and dee.position_at(elm) == 1 and dee.is_unplaced()
    kill()
    start([])
    expect dee.position_at(elm) == 1
    expect post_clearing().int_at("moved") == 1 and dee.is_at(elm)
    expect dee.correct_home(5_000).status() == 200 and dee.is_at(elm)
    expect post_clearing().int_at("moved") == 0
  })
}

test "a home that the match used can't be corrected, though the name can" with scenarios {
  with_server(() => {
    ben = matched_district().ben
    expect refusal(ben.correct_home(50)) == "409 already_matched"
    expect ben.withdraw().status() == 204 and ben.add_sibling("Zoe").status() == 201
    expect refusal(ben.correct_home(50)) == "409 already_matched"
    expect ben.correct_home(200).text_at("name") == "A family"
  })
}

test "the match didn't use the home of a family that emptied its ranking" with scenarios {
  with_server(() => {
    cal = open_district().cal
    expect cal.rank([]).status() == 204
    run_match()
    expect cal.correct_home(50).int_at("home.east") == 50
  })
}
