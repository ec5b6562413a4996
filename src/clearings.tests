import tasks
import server/scenarios { kill, start }
import ./district {
  add_extra_seat, admit_from_waiting_list, decide_appeal, Holder, LargerDistrict, listed,
  matched_larger_district, officer, post_clearing, Pupil, refusal, unplaced_names, with_server,
}

fn moves_of(made: scenarios.Reply) -> Text {
  officer().get("/clearings/{made.text_at("id")}/moves").json_at("items")
}

fn move(pupil: Pupil, from: Holder?, to: Holder) -> MoveView {
  MoveView { child: pupil.id, from: from?.id, to: to.id }
}

// Leaves three vacancies, which move four children.
fn LargerDistrict.prepare_chain(self) {
  expect @cal.choose_late([@ash]).status() == 204
  expect @dee.choose_late([@ash, @yew]).status() == 204
  expect @eve.choose_late([@oak, @yew, @ash]).status() == 204
  expect @ann.withdraw().status() == 204
}

fn LargerDistrict.is_cleared(self) -> Bool {
  @ben.is_at(@oak) and @cal.is_at(@elm) and @dee.is_at(@ash) and @eve.is_at(@yew)
}

test "a clearing fills the seats that it frees, and its record doesn't change" with scenarios {
  with_server(() => {
    district = matched_larger_district()
    LargerDistrict { oak, elm, ash, yew, ben, cal, dee, eve, .. } = district
    district.prepare_chain()
    first = post_clearing()
    expect first.status() == 201 and first.int_at("moved") == 4 and first.text_at("by") == "olga"
    expect first.text_at("at").starts_with("2027-03-01T10:")
    expected = [
      move(ben, elm, oak),
      move(cal, none, elm),
      move(dee, none, ash),
      move(eve, none, yew),
    ]
    expect moves_of(first) == json.encode(expected) and moves_of(first).contains(`"from":null`)
    expect district.is_cleared() and ben.application().text_at("place.means") == "by_waiting_list"
    expect ben.waits_for([])
      and cal.waits_for([oak])
      and dee.waits_for([elm])
      and eve.waits_for([oak])
    expect listed(officer(), "/vacancies", "name") == [] and unplaced_names() == []

    second = officer("omar").post("/clearings", "")
    expect second.status() == 201 and second.int_at("moved") == 0 and moves_of(second) == "[]"
    _ = ben.withdraw()
    kill()
    start([])
    expect officer().get("/clearings").json_at("items") == "[{first.body},{second.body}]"
    expect listed(officer(), "/clearings", "by") == ["olga", "omar"]
    expect moves_of(first) == json.encode(expected)
    expect listed(officer(), "/clearings/{first.text_at("id")}/moves", "child")
      == expected.map(each => copy each.child)
  })
}

test "a clearing ends appeals as any move does, and an open one reserves nothing" with scenarios {
  with_server(() => {
    LargerDistrict { oak, elm, ash, yew, cal, dee, .. } = matched_larger_district()
    _ = dee.choose_late([ash, yew])
    for school in [oak, elm, yew] { _ = dee.appeal(school) }
    cals = cal.appeal(ash)
    expect moves_of(post_clearing()) == json.encode([move(dee, none, ash)])
    expect dee.appeal_statuses() == ["lapsed", "open", "lapsed"] and dee.waits_for([elm])
    expect cal.appeal_statuses() == ["open"]
    expect refusal(decide_appeal(cals, "upheld")) == "409 no_seat"
  })
}

test "a clearing leaves the extra seats for appeals" with scenarios {
  with_server(() => {
    LargerDistrict { oak, ann, ben, cal, .. } = matched_larger_district()
    _ = add_extra_seat(oak)
    expect listed(officer(), "/vacancies", "name") == ["Ash", "Yew"]
    expect post_clearing().int_at("moved") == 0
    expect decide_appeal(cal.appeal(oak), "upheld").status() == 200
    expect ann.withdraw().status() == 204 and post_clearing().int_at("moved") == 0
    expect officer().get("/schools/{oak.id}/waiting-list").text_at("first.0") == ben.id
  })
}

test "no clearing moves a child who has won an appeal that said to leave the lists" with scenarios {
  with_server(() => {
    LargerDistrict { oak, ash, yew, dee, .. } = matched_larger_district()
    _ = dee.choose_late([ash])
    expect decide_appeal(dee.appeal_to_stop_waiting(yew), "upheld").status() == 200
    expect dee.waits_for([]) and post_clearing().int_at("moved") == 0
    _ = dee.withdraw()
    expect refusal(dee.choose_late([oak])) == "409 left_waiting_lists"
  })
}

test "clearings are for officers, after the match" with scenarios {
  with_server(() => {
    early = [post_clearing(), officer().get("/clearings"), officer().get("/clearings/1/moves")]
    expect early.all(reply => refusal(reply) == "409 not_matched")
    LargerDistrict { oak, cal, .. } = matched_larger_district()
    path = "/clearings/{post_clearing().text_at("id")}/moves"
    for client in [oak.client, cal.family] {
      replies = [client.post("/clearings", ""), client.get("/clearings"), client.get(path)]
      expect replies.all(reply => reply.status() == 403)
    }

    expect officer().get("/clearings/1/moves").status() == 404
  })
}

test "two clearings and an admission at once end where one clearing would" with scenarios {
  with_server(() => {
    district = matched_larger_district()
    district.prepare_chain()
    replies = simulate(only: [], () => tasks.map_index(3, at => {
      if at == 0 { admit_from_waiting_list(district.oak) } else { post_clearing() }
    }))

    expect district.is_cleared()
    expect replies[1..].map(reply => reply.int_at("moved")).sorted()
      == [0, if replies[0].status() == 200 { 3 } else { 4 }]
  })
}

test "whatever fails, a clearing is saved whole or not at all" with scenarios {
  with_server(() => {
    district = matched_larger_district()
    district.prepare_chain()
    reply = simulate(() => post_clearing())
    saved = listed(officer(), "/clearings", "id")
    if saved.is_empty() {
      expect reply.end is not :status(201)
      expect district.ben.is_at(district.elm) and unplaced_names() == ["Cal", "Dee", "Eve"]
    } else {
      expect district.is_cleared()
      expect officer().get("/clearings/{saved[0]}/moves").int_at("items.size") == 4
    }
  })
}
