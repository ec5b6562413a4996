import server/scenarios
import ./district {
  add_extra_seat, applicant, decide_appeal, LargerDistrict, listed, matched_larger_district,
  officer, refusal, run_match, school_with_seats, seats_of, with_server,
}

test "an officer authorizes an extra seat after the match, on the record" with scenarios {
  with_server(() => {
    oak = school_with_seats("Oak", 1)
    _ = applicant("Ann", 100, [oak])
    expect refusal(add_extra_seat(oak)) == "409 not_matched"
    run_match()

    path = "/schools/{oak.id}/extra-seats"
    expect oak.client.post(path, `{"reason":"We have room."}`).status() == 403
    expect officer().post(path, `{"reason":""}`).status() == 400
    expect add_extra_seat(oak).status() == 201
    expect seats_of(oak) == `{"capacity":1,"extra":1,"placed":1}`

    record = officer().get(path)
    expect record.text_at("items.0.by") == "olga"
    expect record.text_at("items.0.reason") == "The hall can be a classroom."
    expect oak.client.get(path).status() == 403
  })
}

test "families and officers see which schools have vacancies" with scenarios {
  with_server(() => {
    expect refusal(officer().get("/vacancies")) == "409 not_matched"
    LargerDistrict { oak, ash, yew, cal, .. } = matched_larger_district()
    left = [
      Vacancies { id: ash.id, name: "Ash", vacancies: 1 },
      Vacancies { id: yew.id, name: "Yew", vacancies: 1 },
    ]

    for client in [cal.family, officer()] {
      expect client.get("/vacancies").json_at("items") == json.encode(left)
    }

    expect ash.client.get("/vacancies").status() == 403

    // An extra seat is no vacancy, whether it's free or takes its school past its capacity.
    for school in [oak, ash] { _ = add_extra_seat(school) }
    expect officer().get("/vacancies").json_at("items") == json.encode(left)
    expect decide_appeal(cal.appeal(oak), "upheld").status() == 200
    expect listed(cal.family, "/vacancies", "name") == ["Ash", "Yew"]
  })
}
