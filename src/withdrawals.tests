// Withdrawing a child, and undoing that.
import server/scenarios { kill, start }
import ./district {
  add_extra_seat, admit_from_waiting_list, applicant, decide_appeal, District, expect_waiting_list,
  Holder, ids_of, listed, matched_district, officer, post_clearing, Pupil, refusal, roster_of,
  run_match, school_with_seats, seats_of, unplaced_names, with_server,
}

test "withdrawing gives up the place, the waiting lists and the appeals" with scenarios {
  with_server(() => {
    (oak, elm) = (school_with_seats("Oak", 0), school_with_seats("Elm", 1))
    ann = applicant("Ann", 100, [oak, elm])
    expect refusal(ann.withdraw()) == "409 not_matched"
    run_match()
    _ = ann.appeal(oak)
    expect Pupil { ..ann, family: officer() }.withdraw().status() == 403
    expect ann.withdraw().status() == 204
    expect ann.is_unplaced() and ann.application().int_at("waiting_for.size") == 0
    expect ann.appeal_statuses() == ["withdrawn"]
    expect seats_of(elm) == `{"capacity":1,"extra":0,"placed":0}`
  })
}

test "undoing a withdrawal gives the place back, ahead of the waiting list" with scenarios {
  with_server(() => {
    District { oak, ann, ben, cal, .. } = matched_district(also_rank_elm: :ben_and_cal)
    expect ann.withdraw().status() == 204 and roster_of(oak) == []
    expect ann.undo_withdrawal().status() == 204
    expect ann.has_place(oak, "by_match") and roster_of(oak) == ["Ann"]
    expect listed(officer(), "/vacancies", "name") == ["Ash"]
    expect_waiting_list(oak, [ben, cal])
    expect refusal(ann.undo_withdrawal()) == "409 already_placed"
  })
}

test "undoing brings back no wait or appeal, and works after two withdrawals and a restart"
    with scenarios {
  with_server(() => {
    District { oak, elm, ben, cal, .. } = matched_district(also_rank_elm: :ben_and_cal)
    _ = ben.appeal(oak)
    for _ in 0..2 { expect ben.withdraw().status() == 204 }
    kill()
    start([])
    expect ben.undo_withdrawal().status() == 204
    expect ben.has_place(elm, "by_match") and ben.waits_for([])
    expect ben.appeal_statuses() == ["withdrawn"]
    expect_waiting_list(oak, [cal])
  })
}

test "undoing is for the family of a child who gave up a place" with scenarios {
  with_server(() => {
    District { oak, ann, ben, cal, .. } = matched_district(also_rank_elm: :ben_and_cal)
    expect refusal(cal.undo_withdrawal()) == "409 nothing_to_restore"
    _ = cal.withdraw()
    expect refusal(cal.undo_withdrawal()) == "409 nothing_to_restore" and unplaced_names() == []

    _ = ann.withdraw()
    for (client, status) in [(officer(), 403), (oak.client, 403), (ben.family, 404)] {
      expect Pupil { ..ann, family: client }.undo_withdrawal().status() == status
    }

    expect ann.is_unplaced()
  })
}

test "there's no undoing before the match" with scenarios {
  with_server(() => {
    ann = applicant("Ann", 100, [school_with_seats("Oak", 1)])
    expect refusal(ann.undo_withdrawal()) == "409 not_matched"
  })
}

test "undoing ends later waits and appeals for schools that are no better" with scenarios {
  with_server(() => {
    District { oak, elm, ash, ann, .. } = matched_district(also_rank_elm: :ben_and_cal)
    _ = ann.withdraw()
    _ = ann.choose_late([ash])
    _ = ann.appeal(elm)
    expect ann.undo_withdrawal().status() == 204 and ann.is_at(oak)
    expect ann.application().json_at("late_choices") == ids_of([ash])
    expect ann.waits_for([]) and ann.appeal_statuses() == ["lapsed"]
    expect post_clearing().int_at("moved") == 0
  })
}

test "undoing keeps later waits and appeals for better schools" with scenarios {
  with_server(() => {
    District { oak, elm, ash, ann, .. } = matched_district(also_rank_elm: :ben_and_cal)
    _ = decide_appeal(ann.appeal(ash), "upheld")
    _ = ann.withdraw()
    _ = ann.choose_late([elm, ash])
    for school in [oak, elm, ash] { _ = ann.appeal(school) }
    expect ann.undo_withdrawal().status() == 204 and ann.has_place(ash, "by_appeal")
    expect ann.waits_for([elm]) and ann.appeal_statuses() == ["upheld", "open", "open", "lapsed"]
  })
}

// Ben wins Elm, which he didn't rank, and is withdrawn. His family makes late choices, and undoes.
fn District.undo_after_choosing(self, late: [Holder]) {
  expect decide_appeal(@ben.appeal(@elm), "upheld").status() == 200
  expect @ben.withdraw().status() == 204 and @ben.choose_late(late).status() == 204
  expect @ben.undo_withdrawal().status() == 204 and @ben.has_place(@elm, "by_appeal")
  expect @ben.application().json_at("late_choices") == ids_of(late)
}

test "undoing ends every wait, if the family never listed the school that it gets back"
    with scenarios {
  with_server(() => {
    district = matched_district()
    district.undo_after_choosing([district.ash])
    expect district.ben.waits_for([]) and post_clearing().int_at("moved") == 0
  })
}

test "undoing keeps a wait for a late choice above the school that it gets back" with scenarios {
  with_server(() => {
    district = matched_district()
    district.undo_after_choosing([district.ash, district.elm])
    expect district.ben.waits_for([district.ash]) and post_clearing().int_at("moved") == 1
    expect district.ben.is_at(district.ash)
  })
}

test "undoing keeps an appeal for a chosen school, though it ends the wait for it" with scenarios {
  with_server(() => {
    District { oak, elm, ash, ben, .. } = matched_district()
    _ = decide_appeal(ben.appeal(elm), "upheld")
    _ = ben.withdraw()
    _ = ben.choose_late([ash])
    for school in [oak, elm, ash] { _ = ben.appeal(school) }
    expect ben.undo_withdrawal().status() == 204 and ben.waits_for([])
    expect ben.appeal_statuses() == ["upheld", "open", "lapsed", "open"]
  })
}

test "winning a given-up place again by an appeal keeps the waits" with scenarios {
  with_server(() => {
    District { elm, ash, ben, .. } = matched_district()
    _ = decide_appeal(ben.appeal(elm), "upheld")
    _ = ben.withdraw()
    _ = ben.choose_late([ash])
    expect decide_appeal(ben.appeal(elm), "upheld").status() == 200 and ben.waits_for([ash])
  })
}

test "undoing gives back the last of the places that were given up" with scenarios {
  with_server(() => {
    District { oak, ash, ann, .. } = matched_district(also_rank_elm: :ben_and_cal)
    _ = ann.withdraw()
    _ = ann.choose_late([ash])
    expect admit_from_waiting_list(ash).text_at("child") == ann.id
    expect refusal(ann.undo_withdrawal()) == "409 already_placed"
    _ = ann.withdraw()
    expect ann.undo_withdrawal().status() == 204 and ann.has_place(ash, "by_waiting_list")
    expect ann.application().text_at("matched_school") == oak.id
  })
}

test "undoing gives back a place that was won on appeal" with scenarios {
  with_server(() => {
    District { oak, elm, ash, cal, .. } = matched_district(also_rank_elm: :ben_and_cal)
    _ = decide_appeal(cal.appeal(ash), "upheld")
    expect cal.waits_for([oak, elm]) and cal.withdraw().status() == 204
    expect cal.undo_withdrawal().status() == 204 and cal.has_place(ash, "by_appeal")
    expect cal.appeal_statuses() == ["upheld"] and cal.waits_for([])

    // A new appeal can still win the same place.
    _ = cal.withdraw()
    expect decide_appeal(cal.appeal(ash), "upheld").status() == 200
  })
}

test "undoing is refused while the school is full, and can take an extra seat" with scenarios {
  with_server(() => {
    District { oak, ash, ann, ben, .. } = matched_district(also_rank_elm: :ben_and_cal)
    _ = ann.withdraw()
    record = "/clearings/{post_clearing().text_at("id")}/moves"
    _ = ann.choose_late([ash])
    _ = ann.appeal(ash)
    (application, moved) = (ann.application().body, officer().get(record).body)
    expect refusal(ann.undo_withdrawal()) == "409 no_seat" and roster_of(oak) == ["Ben"]
    expect ann.application().body == application and ann.appeal_statuses() == ["open"]

    _ = add_extra_seat(oak)
    expect ann.undo_withdrawal().status() == 204 and roster_of(oak) == ["Ann", "Ben"]

    // Oak has no vacancy without Ben, but it has a seat.
    _ = ben.withdraw()
    expect ben.undo_withdrawal().status() == 204 and ben.has_place(oak, "by_waiting_list")
    expect officer().get(record).body == moved
  })
}
