// A write never goes ahead with a body that it hasn't read.
import json
import server/scenarios
import ./district {
  admit_from_waiting_list, Lane, listed, matched_lane, officer, open_lane, pass_deadline, refusal,
  with_server,
}

test "neither the match nor a clearing takes a body" with scenarios {
  with_server(() => {
    Lane { oak, ann, .. } = open_lane()
    pass_deadline()
    expect officer().post("/match", `{"dry_run": true}`).status() == 400 and ann.is_unplaced()
    expect officer().post("/match", `{}`).status() == 200 and ann.is_at(oak)
    expect officer().post("/match", `{"dry_run": true}`).status() == 400
    expect refusal(officer().post("/match", "")) == "409 already_matched"
    expect officer().post("/clearings", "x").status() == 400
    expect listed(officer(), "/clearings", "id") == []
  })
}

test "a withdrawal can't name a school, nor an admission a child" with scenarios {
  with_server(() => {
    Lane { oak, elm, ann, ben, cal, .. } = matched_lane()
    (path, at_elm) = ("/children/{ann.id}/withdrawal", json.object().put("school", elm.id).finish())
    expect ann.family.post(path, at_elm).status() == 400
    expect ben.family.post(path, at_elm).status() == 404 and ann.is_at(oak)
    expect ann.withdraw().status() == 204

    for_cal = json.object().put("child", cal.id).finish()
    expect officer().post("/schools/{oak.id}/admissions", for_cal).status() == 400
    expect listed(oak.client, "/schools/{oak.id}/roster", "name") == []
    expect admit_from_waiting_list(oak).text_at("child") == ben.id
  })
}
