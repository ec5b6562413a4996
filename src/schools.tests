import server/scenarios { anonymous }
import ./district {
  add_extra_seat, add_school, admit_from_waiting_list, District, Holder, listed, matched_district,
  officer, open_district, pass_deadline, publish, refusal, run_match, school_with_seats, seats_of,
  with_server,
}

test "only an officer adds a school" with scenarios {
  with_server(() => {
    oak = add_school("Oak")
    expect oak.client.post("/schools", `{"name":"Elm"}`).status() == 403
    expect officer().post("/schools", `{"name":" "}`).status() == 400
    expect anonymous().post("/schools", `{"name":"Elm"}`).status() == 401
  })
}

test "a school publishes its own policy, and everyone can read it" with scenarios {
  with_server(() => {
    (oak, elm) = (school_with_seats("Oak", 30), add_school("Elm"))
    expect elm.client.get("/schools/{oak.id}").json_at("policy")
      == `{"capacity":30,"site":{"east":0,"north":0},"priorities":["sibling","distance"]}`
    expect publish(Holder { ..oak, client: elm.client }, 1).status() == 403
    expect publish(Holder { ..oak, client: officer() }, 1).status() == 403

    first = elm.client.get("/schools?limit=1")
    expect first.text_at("items.0.name") == "Oak"
    second = elm.client.get("/schools?limit=1&from={first.text_at("next")}")
    expect second.json_at("items.0.policy") == "null" and second.json_at("next") == "null"
  })
}

test "a policy has to make sense, and can't change after the deadline" with scenarios {
  with_server(() => {
    oak = school_with_seats("Oak", 30)
    expect publish(oak, -1).status() == 400
    expect publish(oak, 1, `["first_choice"]`).status() == 400
    expect publish(oak, 1, `["sibling","sibling"]`).status() == 400
    pass_deadline()
    expect refusal(publish(oak, 31)) == "409 closed"
  })
}

test "a school that doesn't exist gets 404, before the match and after it" with scenarios {
  is_matched = each(false, true)
  with_server(() => {
    District { oak, .. } = if is_matched { matched_district() } else { open_district() }
    for part in ["roster", "seats", "extra-seats", "waiting-list"] {
      expect refusal(officer().get("/schools/nowhere/{part}")) == "404 not_found"
    }

    nowhere = Holder { ..oak, id: "nowhere" }
    expect refusal(admit_from_waiting_list(nowhere)) == "404 not_found"
    expect refusal(add_extra_seat(nowhere)) == "404 not_found"
    if not is_matched {
      expect refusal(admit_from_waiting_list(oak)) == "409 nobody_waiting"
    }
  })
}

test "a school that publishes no policy takes no part" with scenarios {
  with_server(() => {
    (ben, fir) = (open_district().ben, add_school("Fir"))
    expect refusal(ben.claim_priority(fir, "sibling")) == "400 unknown_school"
    run_match()
    expect refusal(ben.appeal(fir)) == "400 unknown_school"
    expect seats_of(fir) == `{"capacity":0,"extra":0,"placed":0}`
    expect officer().get("/schools/{fir.id}/waiting-list").body == `{"waiting":0,"first":[]}`
    expect refusal(admit_from_waiting_list(fir)) == "409 no_seat"
    expect listed(officer(), "/vacancies", "name") == ["Elm", "Ash"]
  })
}
