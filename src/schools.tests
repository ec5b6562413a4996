import server/scenarios { anonymous }
import ./district {
  add_school, Holder, officer, pass_deadline, publish, refusal, school_with_seats, with_server,
}

test "only an officer adds a school" with scenarios {
  with_server(() => {
    oak = add_school("Oak")
    expect oak.client.post("/schools", `{"name":"Elm"}`).status() == 403
    expect officer().post("/schools", `{"name":" "}`).status() == 400
    expect anonymous().post("/schools", `{"name":"Elm"}`).status() == 401
  })
}

test "a school publishes its own policy, and everyone can read it" with scenarios {
  with_server(() => {
    (oak, elm) = (school_with_seats("Oak", 30), add_school("Elm"))
    expect elm.client.get("/schools/{oak.id}").json_at("policy")
      == `{"capacity":30,"site":{"east":0,"north":0},"priorities":["sibling","distance"]}`
    expect publish(Holder { ..oak, client: elm.client }, 1).status() == 403
    expect publish(Holder { ..oak, client: officer() }, 1).status() == 403

    first = elm.client.get("/schools?limit=1")
    expect first.text_at("items.0.name") == "Oak"
    second = elm.client.get("/schools?limit=1&from={first.text_at("next")}")
    expect second.json_at("items.0.policy") == "null" and second.json_at("next") == "null"
  })
}

test "a policy has to make sense, and can't change after the deadline" with scenarios {
  with_server(() => {
    oak = school_with_seats("Oak", 30)
    expect publish(oak, -1).status() == 400
    expect publish(oak, 1, `["first_choice"]`).status() == 400
    expect publish(oak, 1, `["sibling","sibling"]`).status() == 400
    pass_deadline()
    expect refusal(publish(oak, 31)) == "409 closed"
  })
}
