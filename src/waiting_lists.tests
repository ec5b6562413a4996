import server/scenarios
import ./district {
  add_extra_seat, admit_from_waiting_list, applicant, decide_appeal, officer, refusal, run_match,
  school_with_seats, with_server,
}

test "a vacancy goes to the waiting child with the highest priority" with scenarios {
  with_server(() => {
    (oak, elm, ash) =
      (school_with_seats("Oak", 1), school_with_seats("Elm", 1), school_with_seats("Ash", 1))
    (cy, bo) = (applicant("Cy", 300, [oak, elm]), applicant("Bo", 200, [oak, elm]))
    ann = applicant("Ann", 100, [oak])
    path = "/schools/{oak.id}/waiting-list"
    expect officer().get(path).int_at("waiting") == 0
    run_match()
    expect officer().get(path).json_at("first") == json.encode([bo.id, cy.id])
    expect oak.client.get(path).status() == 403
    expect cy.family.get("/children/{cy.id}/waiting-lists/{oak.id}").int_at("position") == 2
    expect refusal(admit_from_waiting_list(oak)) == "409 no_seat"

    // Ann's move leaves a seat for Bo, and Bo's leaves one for Cy.
    _ = decide_appeal(ann.appeal(ash), "upheld")
    expect admit_from_waiting_list(oak).text_at("child") == bo.id
    expect admit_from_waiting_list(elm).text_at("child") == cy.id
    expect bo.is_at(oak) and cy.is_at(elm)
    expect cy.application().json_at("waiting_for") == json.encode([oak.id])
  })
}

test "the waiting list doesn't take an extra seat" with scenarios {
  with_server(() => {
    oak = school_with_seats("Oak", 0)
    _ = applicant("Ann", 100, [oak])
    run_match()
    _ = add_extra_seat(oak)
    expect refusal(admit_from_waiting_list(oak)) == "409 no_seat"
  })
}

test "a child who has left a list, or done better, isn't moved by it" with scenarios {
  with_server(() => {
    (oak, elm, ash) =
      (school_with_seats("Oak", 0), school_with_seats("Elm", 1), school_with_seats("Ash", 1))
    (ann, bo) = (applicant("Ann", 100, [elm]), applicant("Bo", 200, [oak, elm]))
    cy = applicant("Cy", 300, [elm])
    run_match()

    path = "/children/{cy.id}/waiting-lists/{elm.id}"
    expect cy.family.delete(path).status() == 204
    expect cy.family.delete(path).status() == 404 and cy.family.get(path).status() == 404
    _ = add_extra_seat(oak)
    _ = decide_appeal(bo.appeal(oak), "upheld")
    _ = decide_appeal(ann.appeal(ash), "upheld")
    expect refusal(admit_from_waiting_list(elm)) == "409 nobody_waiting"
  })
}

test "a wait that a move has ended stays ended, wherever the child goes next" with scenarios {
  ending = each("appeal", "withdrawal")
  with_server(() => {
    (oak, elm) = (school_with_seats("Oak", 0), school_with_seats("Elm", 1))
    (ash, yew) = (school_with_seats("Ash", 0), school_with_seats("Yew", 1))
    (ann, bo) = (applicant("Ann", 100, [elm]), applicant("Bo", 200, [oak, elm, ash]))
    run_match()
    _ = ann.withdraw()
    expect admit_from_waiting_list(elm).text_at("child") == bo.id
    expect bo.application().json_at("waiting_for") == json.encode([oak.id])

    if ending == "withdrawal" { _ = bo.withdraw() }
    expect decide_appeal(bo.appeal(yew), "upheld").status() == 200
    expect bo.application().json_at("waiting_for")
      == if ending == "appeal" { json.encode([oak.id]) } else { "[]" }
    expect refusal(admit_from_waiting_list(elm)) == "409 nobody_waiting"
  })
}
