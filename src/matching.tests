import server/scenarios { kill, start }
import ./district {
  applicant, decide_claim, enroll, family_details, officer, pass_deadline, post_match, refusal,
  run_match, school_with_seats, set_deadline, with_server,
}
import ./lottery

test "verified siblings come first, and then the nearest" with scenarios {
  with_server(() => {
    (oak, elm) = (school_with_seats("Oak", 1), school_with_seats("Elm", 1))
    (ann, bo) = (applicant("Ann", 900, [oak]), applicant("Bo", 100, [oak, elm]))
    cy = applicant("Cy", 200, [elm, oak])
    _ = enroll("Di", 1)
    _ = decide_claim(ann.claim_priority(oak, "sibling"), "verified")
    _ = decide_claim(cy.claim_priority(elm, "sibling"), "rejected")
    pass_deadline()
    expect post_match().body == `{"applicants":3,"placed":2}`

    // Bo is nearer to Elm, so it doesn't matter that Cy ranked it first and Bo second.
    kill()
    start([])
    expect ann.is_at(oak) and bo.is_at(elm) and cy.is_unplaced()
    expect bo.application().text_at("matched_school") == elm.id
  })
}

test "a family can work out a tie from the published seed" with scenarios {
  with_server(() => {
    oak = school_with_seats("Oak", 1)
    pupils = ["Ann", "Bo", "Cy", "Di", "Ed"].map(name => applicant(name, 100, [oak]))
    run_match()
    published = pupils[0].family.get("/round")
    seed = published.text_at("lottery_seed")
    expect lottery.seed_hash(seed) == published.text_at("lottery_seed_hash")
    expect pupils.min_by(pupil => lottery.ticket(seed, pupil.id))?.is_at(oak) == true
  })
}

test "an officer runs the match once, after the deadline and the last claim" with scenarios {
  with_server(() => {
    oak = school_with_seats("Oak", 1)
    ann = applicant("Ann", 100, [oak])
    made = ann.claim_priority(oak, "sibling")
    expect refusal(post_match()) == "409 still_open"
    set_deadline()
    expect refusal(post_match()) == "409 still_open"
    pass_deadline()
    expect refusal(post_match()) == "409 claims_pending"
    _ = decide_claim(made, "verified")
    expect oak.client.post("/match", "").status() == 403
    expect post_match().status() == 200
    expect officer().get("/round").text_at("matched.by") == "olga"

    too_late = [
      post_match(),
      officer().put("/round", `{"deadline":"2027-04-01T00:00:00Z"}`),
      officer().put("/families/{ann.family_id}", family_details("Ames", 5)),
      decide_claim(made, "rejected"),
    ]

    expect too_late.all(reply => refusal(reply) == "409 already_matched")
    expect officer().put("/families/{ann.family_id}", family_details("Ames", 100)).status() == 200
  })
}
