import tasks
import server/scenarios
import ./district {
  add_extra_seat, admit_from_waiting_list, applicant, decide_appeal, decision, District, enroll,
  Holder, LargerDistrict, matched_district, matched_larger_district, officer, Pupil, refusal,
  run_match, school_with_seats, seats_of, with_server,
}

test "an appeal at a full school needs an extra seat, and displaces nobody" with scenarios {
  with_server(() => {
    (oak, elm) = (school_with_seats("Oak", 1), school_with_seats("Elm", 1))
    (ann, bo) = (applicant("Ann", 100, [oak]), applicant("Bo", 200, [oak, elm]))
    expect refusal(bo.appeal(oak)) == "409 not_matched"
    run_match()

    made = bo.appeal(oak)
    expect refusal(decide_appeal(made, "upheld")) == "409 no_seat"
    expect bo.is_at(elm) and officer().get("/appeals").int_at("items.size") == 1

    _ = add_extra_seat(oak)
    expect bo.family.post("/appeals/{made.text_at("id")}/decision", decision("upheld")).status()
      == 403
    expect decide_appeal(made, "upheld").text_at("ruling.by") == "olga"
    expect ann.is_at(oak) and bo.is_at(oak) and bo.application().text_at("matched_school") == elm.id
    expect seats_of(elm) == `{"capacity":1,"extra":0,"placed":0}`
    expect refusal(decide_appeal(made, "dismissed")) == "409 not_open"
  })
}

test "a family appeals once for a school, and not for the one that it has" with scenarios {
  with_server(() => {
    (oak, elm) = (school_with_seats("Oak", 1), school_with_seats("Elm", 1))
    ann = applicant("Ann", 100, [oak])
    run_match()
    expect refusal(ann.appeal(oak)) == "409 already_placed"
    made = ann.appeal(elm)
    expect refusal(ann.appeal(elm)) == "409 already_appealed"
    expect decide_appeal(made, "dismissed").text_at("status") == "dismissed"
    expect refusal(ann.appeal(elm)) == "409 already_appealed" and ann.is_at(oak)
  })
}

test "once an appeal is won, those for lower choices lapse" with scenarios {
  with_server(() => {
    full = ["Oak", "Elm", "Ash"].map(name => school_with_seats(name, 0))
    ann = applicant("Ann", 100, full)
    run_match()
    made = full.map(school => ann.appeal(school))
    for school in full { _ = add_extra_seat(school) }
    _ = decide_appeal(made[1], "upheld")
    expect ann.appeal_statuses() == ["open", "upheld", "lapsed"]
    expect refusal(decide_appeal(made[2], "upheld")) == "409 not_open" and ann.is_at(full[1])
  })
}

test "when three late children's appeals are heard at once, only one gets the vacancy"
    with scenarios {
  with_server(() => {
    oak = school_with_seats("Oak", 1)
    run_match()
    made = ["Ann", "Bo", "Cy"].map(name => enroll(name, 100).appeal(oak))
    statuses =
      simulate(only: [], () => tasks.map_index(3, at => decide_appeal(made[at], "upheld").status()))
    expect statuses.sorted() == [200, 409, 409]
    expect seats_of(oak) == `{"capacity":1,"extra":0,"placed":1}`
  })
}

test "a family can withdraw its own appeal, and make it again" with scenarios {
  with_server(() => {
    (oak, ann, bo) = (school_with_seats("Oak", 1), enroll("Ann", 100), enroll("Bo", 200))
    run_match()
    made = ann.appeal(oak)
    expect bo.withdraw_appeal(made).status() == 404
    expect ann.withdraw_appeal(made).status() == 204
    expect refusal(decide_appeal(made, "upheld")) == "409 not_open"
    expect ann.appeal(oak).status() == 201
  })
}

test "an extra seat that comes free goes to another appeal, and not to the waiting list"
    with scenarios {
  with_server(() => {
    District { oak, ann, ben, cal, .. } = matched_district()
    expect add_extra_seat(oak).status() == 201
    expect decide_appeal(ben.appeal(oak), "upheld").status() == 200
    cals = cal.appeal(oak)
    expect refusal(decide_appeal(cals, "upheld")) == "409 no_seat"
    expect ann.withdraw().status() == 204
    expect refusal(admit_from_waiting_list(oak)) == "409 no_seat"
    expect decide_appeal(cals, "upheld").status() == 200
    expect seats_of(oak) == `{"capacity":1,"extra":1,"placed":2}`
  })
}

test "an appeal that has lapsed can be made again, and won" with scenarios {
  with_server(() => {
    District { oak, elm, ash, ben, .. } = matched_district()
    expect ben.appeal(elm).status() == 201
    expect decide_appeal(ben.appeal(ash), "upheld").status() == 200
    again = ben.appeal(elm)
    expect again.status() == 201 and decide_appeal(again, "upheld").status() == 200
    expect ben.appeal_statuses() == ["lapsed", "upheld", "upheld"]
    expect ben.has_place(elm, "by_appeal") and ben.waits_for([oak])
  })
}

test "a child can have 60 appeals, counting those that were withdrawn" with scenarios {
  with_server(() => {
    District { elm, ash, ben, cal, .. } = matched_district()
    for _ in 0..59 { expect ben.withdraw_appeal(ben.appeal(elm)).status() == 204 }
    expect ben.appeal(elm).status() == 201
    expect refusal(ben.appeal(elm)) == "409 already_appealed"
    expect refusal(ben.appeal(ash)) == "409 too_many"
    expect cal.appeal(ash).status() == 201
  })
}

// Withdraws a child, and returns the id of the one whom their school then admits.
fn next_in_place_of(leaver: Pupil, school: Holder) -> Text {
  expect leaver.withdraw().status() == 204
  admit_from_waiting_list(school).text_at("child")
}

test "winning an appeal that says so takes the child off the waiting lists" with scenarios {
  with_server(() => {
    District { oak, ash, ann, ben, cal, .. } = matched_district(also_rank_elm: :ben)
    made = ben.appeal_to_stop_waiting(ash)
    expect made.json_at("leave_waiting_lists") == "true" and ben.position_at(oak) == 1
    for list in [officer().get("/appeals"), ben.family.get("/children/{ben.id}/appeals")] {
      expect list.json_at("items.0.leave_waiting_lists") == "true"
    }

    expect decide_appeal(made, "upheld").json_at("leave_waiting_lists") == "true"
    expect ben.is_at(ash) and ben.application().json_at("waiting_for") == "[]"
    expect cal.position_at(oak) == 1 and next_in_place_of(ann, oak) == cal.id
  })
}

test "such an appeal ends no wait if it's dismissed or withdrawn, or lapses" with scenarios {
  ending = each("dismissed", "withdrawn", "lapsed")
  with_server(() => {
    LargerDistrict { oak, elm, ash, yew, ann, ben, .. } = matched_larger_district()
    made = ben.appeal_to_stop_waiting(ash)
    _ = match ending {
      "dismissed" => decide_appeal(made, "dismissed")
      "withdrawn" => ben.withdraw_appeal(made)
      else => decide_appeal(ben.appeal(yew), "upheld")
    }

    expect ben.appeal_statuses()[0] == ending
    expect ben.is_at(if ending == "lapsed" { yew } else { elm })
    expect ben.position_at(oak) == 1 and next_in_place_of(ann, oak) == ben.id
  })
}

test "winning an appeal that doesn't say so leaves the child waiting" with scenarios {
  with_server(() => {
    District { oak, ash, ann, ben, .. } = matched_district(also_rank_elm: :ben)
    made = ben.appeal(ash)
    expect made.json_at("leave_waiting_lists") == "false"
    expect decide_appeal(made, "upheld").status() == 200
    expect ben.is_at(ash) and ben.position_at(oak) == 1 and next_in_place_of(ann, oak) == ben.id
  })
}

test "leaving the waiting lists leaves an appeal for a higher choice open" with scenarios {
  with_server(() => {
    District { oak, ash, ben, .. } = matched_district(also_rank_elm: :ben)
    for_oak = ben.appeal(oak)
    _ = decide_appeal(ben.appeal_to_stop_waiting(ash), "upheld")
    expect ben.appeal_statuses() == ["open", "upheld"]
    _ = add_extra_seat(oak)
    expect decide_appeal(for_oak, "upheld").status() == 200 and ben.is_at(oak)
  })
}

test "when such an appeal is heard as a vacancy is filled, the child never gets both"
    with scenarios {
  with_server(() => {
    District { oak, ash, ann, ben, cal, .. } = matched_district(also_rank_elm: :ben)
    made = ben.appeal_to_stop_waiting(ash)
    _ = ann.withdraw()
    replies = simulate(only: [], () => tasks.map_index(2, at => {
      if at == 0 { decide_appeal(made, "upheld") } else { admit_from_waiting_list(oak) }
    }))

    if replies[0].status() == 200 {
      expect ben.is_at(ash) and cal.is_at(oak)
    } else {
      expect ben.is_at(oak) and ben.appeal_statuses() == ["lapsed"]
    }
  })
}
