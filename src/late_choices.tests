// Making late choices. waiting_lists.tests has where they put a child on a list.
import tasks
import server/scenarios
import ./district {
  add_school, applicant, decide_appeal, ids_of, LargerDistrict, matched_larger_district, officer,
  Pupil, refusal, run_match, school_with_seats, with_server,
}

test "late choices are for a child with no place, and name schools that are new to them"
    with scenarios {
  with_server(() => {
    LargerDistrict { elm, ash, yew, ben, cal, dee, .. } = matched_larger_district()
    expect refusal(ben.choose_late([ash])) == "409 already_placed"
    expect refusal(cal.choose_late([ash, ash])) == "400 repeated_school"
    expect refusal(cal.choose_late([ash, elm])) == "409 already_chosen"
    expect cal.application().json_at("late_choices") == "[]"
    expect Pupil { ..cal, family: officer() }.choose_late([ash]).status() == 403
    expect Pupil { ..cal, family: dee.family }.choose_late([ash]).status() == 404

    expect cal.choose_late([ash]).status() == 204
    expect cal.family.delete("/children/{cal.id}/waiting-lists/{ash.id}").status() == 204
    expect refusal(cal.choose_late([ash])) == "409 already_chosen"
    expect cal.choose_late([yew]).status() == 204
    expect cal.application().json_at("late_choices") == ids_of([ash, yew])
  })
}

test "late choices get the first refusal that applies" with scenarios {
  with_server(() => {
    (oak, elm) = (school_with_seats("Oak", 1), school_with_seats("Elm", 1))
    ann = applicant("Ann", 100, [oak])
    expect refusal(ann.choose_late([elm])) == "409 not_matched"
    expect refusal(ann.choose_late([])) == "409 not_matched"
    run_match()

    _ = decide_appeal(ann.appeal_to_stop_waiting(elm), "upheld")
    expect refusal(ann.choose_late([])) == "400 no_schools"
    expect refusal(ann.choose_late([oak, add_school("Ash")])) == "400 unknown_school"
    expect refusal(ann.choose_late([oak])) == "409 already_placed"
    _ = ann.withdraw()
    expect refusal(ann.choose_late([oak])) == "409 left_waiting_lists"
  })
}

test "a child can have 30 late choices beside their ranking, even if two requests race"
    with scenarios {
  with_server(() => {
    full = List.filled_by(32, at => school_with_seats("School {at}", 0))
    ann = applicant("Ann", 100, full[31..])
    run_match()
    expect ann.choose_late(full[..31]).status() == 400
    expect ann.choose_late(full[..29]).status() == 204
    expect refusal(ann.choose_late(full[28..31])) == "409 already_chosen"
    expect refusal(ann.choose_late(full[29..31])) == "409 too_many"

    replies = tasks.map_index(2, at => ann.choose_late([full[29 + at]]))
    expect replies.filter(reply => reply.status() != 204).map(refusal) == ["409 too_many"]
    expect ann.application().int_at("waiting_for.size") == 31
  })
}
