import tasks
import server/scenarios
import ./district {
  add_extra_seat, applicant, decide_appeal, decision, enroll, officer, refusal, run_match,
  school_with_seats, seats_of, with_server,
}

test "an appeal at a full school needs an extra seat, and displaces nobody" with scenarios {
  with_server(() => {
    (oak, elm) = (school_with_seats("Oak", 1), school_with_seats("Elm", 1))
    (ann, bo) = (applicant("Ann", 100, [oak]), applicant("Bo", 200, [oak, elm]))
    expect refusal(bo.appeal(oak)) == "409 not_matched"
    run_match()

    made = bo.appeal(oak)
    expect refusal(decide_appeal(made, "upheld")) == "409 no_seat"
    expect bo.is_at(elm) and officer().get("/appeals").int_at("items.size") == 1

    _ = add_extra_seat(oak)
    expect bo.family.post("/appeals/{made.text_at("id")}/decision", decision("upheld")).status()
      == 403
    expect decide_appeal(made, "upheld").text_at("ruling.by") == "olga"
    expect ann.is_at(oak) and bo.is_at(oak) and bo.application().text_at("matched_school") == elm.id
    expect seats_of(elm) == `{"capacity":1,"extra":0,"placed":0}`
    expect refusal(decide_appeal(made, "dismissed")) == "409 not_open"
  })
}

test "a family appeals once for a school, and not for the one that it has" with scenarios {
  with_server(() => {
    (oak, elm) = (school_with_seats("Oak", 1), school_with_seats("Elm", 1))
    ann = applicant("Ann", 100, [oak])
    run_match()
    expect refusal(ann.appeal(oak)) == "409 already_placed"
    made = ann.appeal(elm)
    expect refusal(ann.appeal(elm)) == "409 already_appealed"
    expect decide_appeal(made, "dismissed").text_at("status") == "dismissed"
    expect refusal(ann.appeal(elm)) == "409 already_appealed" and ann.is_at(oak)
  })
}

test "once an appeal is won, those for lower choices lapse" with scenarios {
  with_server(() => {
    full = ["Oak", "Elm", "Ash"].map(name => school_with_seats(name, 0))
    ann = applicant("Ann", 100, full)
    run_match()
    made = full.map(school => ann.appeal(school))
    for school in full { _ = add_extra_seat(school) }
    _ = decide_appeal(made[1], "upheld")
    expect ann.appeal_statuses() == ["open", "upheld", "lapsed"]
    expect refusal(decide_appeal(made[2], "upheld")) == "409 not_open" and ann.is_at(full[1])
  })
}

test "when three late children's appeals are heard at once, only one gets the vacancy"
    with scenarios {
  with_server(() => {
    oak = school_with_seats("Oak", 1)
    run_match()
    made = ["Ann", "Bo", "Cy"].map(name => enroll(name, 100).appeal(oak))
    statuses =
      simulate(only: [], () => tasks.map_index(3, at => decide_appeal(made[at], "upheld").status()))
    expect statuses.sorted() == [200, 409, 409]
    expect seats_of(oak) == `{"capacity":1,"extra":0,"placed":1}`
  })
}

test "a family can withdraw its own appeal, and make it again" with scenarios {
  with_server(() => {
    (oak, ann, bo) = (school_with_seats("Oak", 1), enroll("Ann", 100), enroll("Bo", 200))
    run_match()
    made = ann.appeal(oak)
    expect bo.family.delete("/children/{bo.id}/appeals/{made.text_at("id")}").status() == 404
    expect ann.family.delete("/children/{ann.id}/appeals/{made.text_at("id")}").status() == 204
    expect refusal(decide_appeal(made, "upheld")) == "409 not_open"
    expect ann.appeal(oak).status() == 201
  })
}
