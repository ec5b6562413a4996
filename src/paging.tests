import server/scenarios
import ./district { District, matched_district, officer, with_server }

test "a limit is from 1 to 1,000, and a parameter that a route doesn't take is ignored"
    with scenarios {
  with_server(() => {
    District { oak, ann, ben, .. } = matched_district()
    waiting_list = "/schools/{oak.id}/waiting-list"
    for path in ["/children", waiting_list] {
      for limit in [0, 1_001] { expect officer().get("{path}?limit={limit}").status() == 400 }
    }

    expect officer().get("/children?limit=1000").status() == 200
    first = officer().get("{waiting_list}?limit=1")
    expect first.int_at("waiting") == 2 and first.json_at("first") == json.encode([ben.id])
    expect officer().get("{waiting_list}?limit=1&from=x").body == first.body

    expect ann.withdraw().status() == 204
    clearing = officer().post("/clearings?dry_run=true", "")
    expect clearing.status() == 201 and clearing.int_at("moved") == 1 and ben.is_at(oak)
  })
}
