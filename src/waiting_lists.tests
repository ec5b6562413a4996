import server/scenarios
import ./district {
  add_extra_seat, admit_from_waiting_list, applicant, decide_appeal, expect_waiting_list, ids_of,
  LargerDistrict, matched_larger_district, officer, refusal, run_match, school_with_seats,
  with_server,
}

test "a vacancy goes to the waiting child with the highest priority" with scenarios {
  with_server(() => {
    (oak, elm, ash) =
      (school_with_seats("Oak", 1), school_with_seats("Elm", 1), school_with_seats("Ash", 1))
    (cy, bo) = (applicant("Cy", 300, [oak, elm]), applicant("Bo", 200, [oak, elm]))
    ann = applicant("Ann", 100, [oak])
    path = "/schools/{oak.id}/waiting-list"
    expect officer().get(path).int_at("waiting") == 0
    run_match()
    expect officer().get(path).json_at("first") == json.encode([bo.id, cy.id])
    expect oak.client.get(path).status() == 403
    expect cy.position_at(oak) == 2
    expect refusal(admit_from_waiting_list(oak)) == "409 no_seat"

    // Ann's move leaves a seat for Bo, and Bo's leaves one for Cy.
    _ = decide_appeal(ann.appeal(ash), "upheld")
    expect admit_from_waiting_list(oak).text_at("child") == bo.id
    expect admit_from_waiting_list(elm).text_at("child") == cy.id
    expect bo.is_at(oak) and cy.is_at(elm)
    expect cy.application().json_at("waiting_for") == json.encode([oak.id])
  })
}

test "the waiting list doesn't take an extra seat" with scenarios {
  with_server(() => {
    oak = school_with_seats("Oak", 0)
    _ = applicant("Ann", 100, [oak])
    run_match()
    _ = add_extra_seat(oak)
    expect refusal(admit_from_waiting_list(oak)) == "409 no_seat"
  })
}

test "a child who has left a list, or done better, isn't moved by it" with scenarios {
  with_server(() => {
    (oak, elm, ash) =
      (school_with_seats("Oak", 0), school_with_seats("Elm", 1), school_with_seats("Ash", 1))
    (ann, bo) = (applicant("Ann", 100, [elm]), applicant("Bo", 200, [oak, elm]))
    cy = applicant("Cy", 300, [elm])
    run_match()

    path = "/children/{cy.id}/waiting-lists/{elm.id}"
    expect cy.family.delete(path).status() == 204
    expect cy.family.delete(path).status() == 404 and cy.family.get(path).status() == 404
    _ = add_extra_seat(oak)
    _ = decide_appeal(bo.appeal(oak), "upheld")
    _ = decide_appeal(ann.appeal(ash), "upheld")
    expect refusal(admit_from_waiting_list(elm)) == "409 nobody_waiting"
  })
}

test "a wait that a move has ended stays ended, wherever the child goes next" with scenarios {
  ending = each("appeal", "withdrawal")
  with_server(() => {
    (oak, elm) = (school_with_seats("Oak", 0), school_with_seats("Elm", 1))
    (ash, yew) = (school_with_seats("Ash", 0), school_with_seats("Yew", 1))
    (ann, bo) = (applicant("Ann", 100, [elm]), applicant("Bo", 200, [oak, elm, ash]))
    run_match()
    _ = ann.withdraw()
    expect admit_from_waiting_list(elm).text_at("child") == bo.id
    expect bo.application().json_at("waiting_for") == json.encode([oak.id])

    if ending == "withdrawal" { _ = bo.withdraw() }
    expect decide_appeal(bo.appeal(yew), "upheld").status() == 200
    expect bo.application().json_at("waiting_for")
      == if ending == "appeal" { json.encode([oak.id]) } else { "[]" }
    expect refusal(admit_from_waiting_list(elm)) == "409 nobody_waiting"
  })
}

test "late choosers come after those who ranked the school, and go by its priorities"
    with scenarios {
  has_sibling = each(false, true)
  with_server(() => {
    LargerDistrict { oak, elm, ben, cal, dee, eve, .. } = matched_larger_district(has_sibling)
    expect dee.choose_late([oak]).status() == 204 and eve.choose_late([oak, elm]).status() == 204
    expect_waiting_list(oak, if has_sibling { [ben, cal, dee, eve] } else { [ben, cal, eve, dee] })
    expect_waiting_list(elm, [cal, dee, eve])

    application = dee.application()
    expect application.json_at("ranking") == ids_of([elm])
    expect application.json_at("late_choices") == ids_of([oak]) and dee.waits_for([elm, oak])
  })
}

test "a child who was withdrawn waits only for the late choices that they make afterward"
    with scenarios {
  with_server(() => {
    LargerDistrict { elm, ash, yew, ben, .. } = matched_larger_district()
    _ = ben.withdraw()
    expect ben.choose_late([ash]).status() == 204 and ben.waits_for([ash])
    _ = ben.withdraw()
    expect ben.choose_late([yew]).status() == 204 and ben.waits_for([yew])
    expect refusal(admit_from_waiting_list(ash)) == "409 nobody_waiting"
    expect admit_from_waiting_list(yew).text_at("child") == ben.id and ben.waits_for([])
    expect ben.application().text_at("matched_school") == elm.id
  })
}

test "late choices count below the ranking, and above any other school" with scenarios {
  with_server(() => {
    LargerDistrict { oak, elm, ash, yew, dee, .. } = matched_larger_district()
    _ = dee.choose_late([ash, oak])
    _ = decide_appeal(dee.appeal(yew), "upheld")
    expect dee.is_at(yew) and dee.waits_for([elm, ash, oak])
    expect admit_from_waiting_list(ash).text_at("child") == dee.id and dee.waits_for([elm])
  })
}
