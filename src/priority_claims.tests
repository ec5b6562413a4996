import tasks
import server/scenarios
import ./district {
  decide_claim, decision, enroll, officer, pass_deadline, refusal, school_with_seats, with_server,
}

test "a claim waits for an officer, whose decision is on the record" with scenarios {
  with_server(() => {
    (oak, ann) = (school_with_seats("Oak", 1), enroll("Ann", 100))
    made = ann.claim_priority(oak, "sibling")
    expect officer().get("/claims").text_at("items.0.id") == made.text_at("id")
    for client in [ann.family, oak.client] {
      expect client.post("/claims/{made.text_at("id")}/decision", decision("verified")).status()
        == 403
    }

    pass_deadline()
    expect decide_claim(made, "pending").status() == 400
    expect decide_claim(made, "rejected").text_at("status") == "rejected"
    expect decide_claim(made, "verified").text_at("ruling.by") == "olga"
    expect officer().get("/claims").int_at("items.size") == 0
    expect officer().get("/claims?status=verified").int_at("items.size") == 1
    expect ann.family.get("/children/{ann.id}/claims").text_at("items.0.status") == "verified"
  })
}

test "a claim needs a real ground, and has to be in time" with scenarios {
  with_server(() => {
    (oak, ann) = (school_with_seats("Oak", 1), enroll("Ann", 100))
    expect ann.claim_priority(oak, "distance").status() == 400
    pass_deadline()
    expect refusal(ann.claim_priority(oak, "sibling")) == "409 closed"
  })
}

test "a child's claims are limited" with scenarios {
  with_server(() => {
    (oak, ann) = (school_with_seats("Oak", 1), enroll("Ann", 100))
    for _ in 0..119 {
      expect decide_claim(ann.claim_priority(oak, "sibling"), "rejected").status() == 200
    }

    expect ann.claim_priority(oak, "sibling").status() == 201
    expect refusal(ann.claim_priority(oak, "sibling")) == "409 already_claimed"
    expect refusal(ann.claim_priority(oak, "in_care")) == "409 too_many"
  })
}

test "the same claim can't be made or verified while another stands" with scenarios {
  with_server(() => {
    (oak, elm, ann) = (school_with_seats("Oak", 1), school_with_seats("Elm", 1), enroll("Ann", 100))
    first = ann.claim_priority(oak, "sibling")
    expect first.status() == 201
    expect refusal(ann.claim_priority(oak, "sibling")) == "409 already_claimed"
    expect ann.claim_priority(oak, "medical_need").status() == 201
    expect ann.claim_priority(elm, "sibling").status() == 201

    expect decide_claim(first, "rejected").status() == 200
    second = ann.claim_priority(oak, "sibling")
    expect second.status() == 201
    expect refusal(decide_claim(first, "verified")) == "409 already_claimed"
    expect ann.family.get("/children/{ann.id}/claims").text_at("items.0.status") == "rejected"
    expect decide_claim(second, "verified").status() == 200
    expect refusal(ann.claim_priority(oak, "sibling")) == "409 already_claimed"
    expect refusal(decide_claim(first, "verified")) == "409 already_claimed"
  })
}

test "when a claim is made twice as its rejected copy is verified, only one of them stands"
    with scenarios {
  with_server(() => {
    (oak, ann) = (school_with_seats("Oak", 1), enroll("Ann", 100))
    first = ann.claim_priority(oak, "sibling")
    _ = decide_claim(first, "rejected")
    statuses = simulate(only: [], () => tasks.map_index(3, at => {
      reply = if at == 0 {
        decide_claim(first, "verified")
      } else {
        ann.claim_priority(oak, "sibling")
      }

      reply.status()
    }))

    expect statuses.sorted() is [200 | 201, 409, 409]
  })
}
