import server/scenarios
import ./district {
  add_extra_seat, applicant, officer, refusal, run_match, school_with_seats, seats_of, with_server,
}

test "an officer authorizes an extra seat after the match, on the record" with scenarios {
  with_server(() => {
    oak = school_with_seats("Oak", 1)
    _ = applicant("Ann", 100, [oak])
    expect refusal(add_extra_seat(oak)) == "409 not_matched"
    run_match()

    path = "/schools/{oak.id}/extra-seats"
    expect oak.client.post(path, `{"reason":"We have room."}`).status() == 403
    expect officer().post(path, `{"reason":""}`).status() == 400
    expect add_extra_seat(oak).status() == 201
    expect seats_of(oak) == `{"capacity":1,"extra":1,"placed":1}`

    record = officer().get(path)
    expect record.text_at("items.0.by") == "olga"
    expect record.text_at("items.0.reason") == "The hall can be a classroom."
    expect oak.client.get(path).status() == 403
  })
}
