// A write never goes ahead with a body that it hasn't read.
import json
import server/scenarios
import ./district {
  admit_from_waiting_list, District, listed, matched_district, officer, open_district,
  pass_deadline, post_match, refusal, roster_of, with_server,
}

test "neither the match nor a clearing takes a body" with scenarios {
  with_server(() => {
    District { oak, ann, .. } = open_district()
    pass_deadline()
    expect officer().post("/match", `{"dry_run": true}`).status() == 400 and ann.is_unplaced()
    expect officer().post("/match", `{}`).status() == 200 and ann.is_at(oak)
    expect officer().post("/match", `{"dry_run": true}`).status() == 400
    expect refusal(post_match()) == "409 already_matched"
    expect officer().post("/clearings", "x").status() == 400
    expect listed(officer(), "/clearings", "id") == []
  })
}

test "a withdrawal can't name a school, nor an admission a child" with scenarios {
  with_server(() => {
    District { oak, elm, ann, ben, cal, .. } = matched_district()
    (path, at_elm) = ("/children/{ann.id}/withdrawal", json.object().put("school", elm.id).finish())
    expect ann.family.post(path, at_elm).status() == 400
    expect ben.family.post(path, at_elm).status() == 404 and ann.is_at(oak)
    expect ann.withdraw().status() == 204

    for_cal = json.object().put("child", cal.id).finish()
    expect officer().post("/schools/{oak.id}/admissions", for_cal).status() == 400
    expect roster_of(oak) == []
    expect admit_from_waiting_list(oak).text_at("child") == ben.id
  })
}

// No write takes any of these.
const unwanted = [`{"dry_run": true}`, `{"": null}`, "x", "null", "[]", "0", `""`, " ", `{}{}`, `{`]

// This finds each route by itself. Many of them would get 409 in one phase or the other.
test "every write refuses a body that it doesn't take, once it has checked its caller"
    with scenarios {
  is_matched = each(false, true)
  with_server(() => {
    District { oak, ann, .. } = if is_matched { matched_district() } else { open_district() }
    writes = scenarios.served_routes().filter(((method, _)) => method != "GET")
    expect writes.has(("POST", "/match"))
    for (method, pattern) in writes {
      path = pattern
        .replace(":child", ann.id)
        .replace(":school", oak.id)
        .replace(":family", ann.family_id)
        .replace(":id", oak.id)
      for body in unwanted {
        callers = [officer(), ann.family, oak.client, scenarios.anonymous()]
        statuses = callers.map(caller => caller.call(method, path, body).status())
        expect (method, pattern, body, statuses.sorted())
          == (method, pattern, body, [400, 401, 403, 403])
      }
    }
  })
}

test "an empty object is as good as no body, whatever its spacing or its type" with scenarios {
  with_server(() => {
    District { oak, ann, .. } = matched_district()
    path = "/children/{ann.id}/withdrawal"
    for body in ["", `{}`, " \{ }\n"] {
      expect ann.family.post(path, body, :form).status() == 204 and ann.is_unplaced()
      expect ann.family.call("DELETE", path, body).status() == 204 and ann.is_at(oak)
    }
  })
}
