import server/scenarios
import ./district { add_school, enroll, family_details, officer, with_server }

test "only a family and the officers see its details" with scenarios {
  with_server(() => {
    (ann, bo, oak) = (enroll("Ann", 100), enroll("Bo", 200), add_school("Oak"))
    path = "/families/{ann.family_id}"
    expect ann.family.get(path).text_at("children.0.name") == "Ann"
    expect officer().get("/families").int_at("items.1.home.east") == 200
    expect bo.family.get(path).status() == 404 and bo.family.get("/families").status() == 403
    expect oak.client.get(path).status() == 403
  })
}

test "only an officer changes a home or adds a child" with scenarios {
  with_server(() => {
    ann = enroll("Ann", 100)
    path = "/families/{ann.family_id}"
    expect ann.family.put(path, family_details("Ames", 1)).status() == 403
    expect ann.family.post("{path}/children", `{"name":"Ann again"}`).status() == 403
    expect officer().post("/families/nobody/children", `{"name":"Cy"}`).status() == 404

    expect officer().put(path, family_details("Ames", -1)).status() == 400
    expect officer().put(path, family_details("Ames", 50)).status() == 200
    expect ann.family.get(path).int_at("home.east") == 50
  })
}
