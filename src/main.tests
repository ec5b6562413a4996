// What survives a crash, a power loss or a failing disk.
import tasks
import server/scenarios { Reply }
import ./district {
  add_extra_seat, admit_from_waiting_list, applicant, decide_appeal, enroll, Holder, officer,
  pass_deadline, post_match, run_match, school_with_seats, seats_of, with_server,
}

test "whatever fails, the match is saved whole or not at all, and a retry finishes it"
    with scenarios {
  with_server(() => {
    (oak, elm) = (school_with_seats("Oak", 1), school_with_seats("Elm", 1))
    (ann, bo) = (applicant("Ann", 100, [oak, elm]), applicant("Bo", 200, [oak, elm]))
    pass_deadline()
    replies = simulate(() => tasks.map_index(2, _ => post_match()))
    expect replies.count(reply => reply.end is :status(200)) <= 1

    if officer().get("/round").text_at("phase") != "matched" {
      expect not replies.any(reply => reply.end is :status(200))
      expect ann.is_unplaced() and bo.is_unplaced()
      expect post_match().status() == 200
    }

    expect ann.is_at(oak) and bo.is_at(elm)
  })
}

test "whatever fails, two appeals don't share one seat, and a place that was granted is kept"
    with scenarios {
  with_server(() => {
    oak = school_with_seats("Oak", 0)
    pupils = [enroll("Ann", 100), enroll("Bo", 200)]
    run_match()
    _ = add_extra_seat(oak)
    made = pupils.map(pupil => pupil.appeal(oak))
    replies = simulate(() => tasks.map_index(2, at => decide_appeal(made[at], "upheld")))

    expect pupils.count(pupil => pupil.is_at(oak)) <= 1
    for at, pupil in pupils {
      if replies[at].end is :status(200) { expect pupil.is_at(oak) }
      expect pupil.appeal_statuses() == [if pupil.is_at(oak) { "upheld" } else { "open" }]
    }
  })
}

test "whatever fails, an undoing and an admission don't share one seat" with scenarios {
  with_server(() => {
    oak = school_with_seats("Oak", 1)
    pupils = [applicant("Ann", 100, [oak]), applicant("Bo", 200, [oak])]
    ann = pupils[0]
    run_match()
    _ = ann.withdraw()
    _ = ann.appeal(oak)
    replies = simulate(() => tasks.map_index(2, at => {
      if at == 0 { ann.undo_withdrawal() } else { admit_from_waiting_list(oak) }
    }))

    expect pupils.count(pupil => pupil.is_at(oak)) <= 1
    expect ann.appeal_statuses() == [if ann.is_at(oak) { "lapsed" } else { "open" }]
    for at, reply in replies {
      if reply.end is :status(200 | 204) { expect pupils[at].is_at(oak) }
      if reply.end is :status(409) { expect pupils.any(pupil => pupil.is_at(oak)) }
    }
  })
}

fn add_seat_once(school: Holder) -> Reply {
  client = officer().with_header("idempotency-key", "one seat")
  client.post("/schools/{school.id}/extra-seats", `{"reason":"There's room."}`)
}

test "whatever fails, a retry with the same key authorizes one extra seat" with scenarios {
  with_server(() => {
    oak = school_with_seats("Oak", 0)
    run_match()
    _ = simulate(() => add_seat_once(oak))
    expect add_seat_once(oak).status() == 201
    expect seats_of(oak) == `{"capacity":0,"extra":1,"placed":0}`
  })
}
