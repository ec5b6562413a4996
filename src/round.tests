import json
import tasks
import time
import server/scenarios { anonymous, kill, Reply, start, TestClient, wait }
import ./district {
  add_school, District, enroll, expect_waiting_list, officer, open_district, pass_deadline,
  post_match, publish, refusal, with_server,
}
import ./state { Round }

test "the round closes at its deadline, and an officer can extend it" with scenarios {
  with_server(() => {
    oak = add_school("Oak").client
    expect oak.get("/round").text_at("phase") == "open"
    pass_deadline()
    expect oak.get("/round").text_at("phase") == "closed"

    tomorrow = `{"deadline":"2027-03-02T10:00:00Z"}`
    expect oak.put("/round", tomorrow).status() == 403
    expect officer().put("/round", tomorrow).text_at("phase") == "open"
    expect refusal(officer().put("/round", `{"deadline":"2027-03-01T10:00:00Z"}`))
      == "400 past_deadline"
  })
}

test "the match goes by the rankings and policies of a round that was reopened" with scenarios {
  with_server(() => {
    District { oak, elm, ann, ben, cal, .. } = open_district()
    pass_deadline()
    expect refusal(cal.rank([oak, elm])) == "409 closed"
    expect put_deadline(officer(), "2027-03-01T11:00:00Z").status() == 200
    expect cal.rank([oak, elm]).status() == 204
    expect publish(oak, 0, `["distance"]`).status() == 200
    wait(1h)
    expect post_match().body == `{"applicants":3,"placed":1}` and cal.has_place(elm, "by_match")
    expect_waiting_list(oak, [ann, ben, cal])
  })
}

test "the deadline's own moment is too late" {
  deadline = Moment.from_ms(1_000)
  state = State { round: Round { deadline, lottery_seed: "" } }
  expect not state.is_closed(deadline - 1ms) and state.is_closed(deadline)
}

test "setting the clock back doesn't reopen a round that has been matched" {
  deadline = Moment.from_ms(1_000)
  state = State {
    round: Round { deadline, lottery_seed: "", matched: Stamp { by: "olga", at: deadline } },
  }

  expect state.is_closed(Moment.epoch())
}

test "the lottery's seed is drawn once, and hidden until the match" with scenarios {
  with_server(() => {
    pass_deadline()
    first = officer().get("/round")
    extended = officer().put("/round", `{"deadline":"2027-03-02T10:00:00Z"}`)
    expect extended.text_at("lottery_seed_hash") == first.text_at("lottery_seed_hash")
    expect first.json_at("lottery_seed") == "null" and extended.json_at("lottery_seed") == "null"
  })
}

fn put_deadline(client: TestClient, deadline: Str) -> Reply {
  client.put("/round", json.object().put("deadline", deadline).finish())
}

test "a deadline can't fall after the year 9999 in UTC" with scenarios {
  with_server(() => {
    for far in ["9999-12-31T23:59:59-01:00", "9999-12-31T23:59:60Z"] {
      expect refusal(put_deadline(officer(), far)) == "400 far_deadline"
    }

    expect officer().get("/round").json_at("deadline") == "null"
    expect officer().get("/round/deadlines").int_at("items.size") == 0
    expect put_deadline(officer(), "9999-12-31T23:59:59Z").status() == 200
  })
}

// These are all valid on 31 December. A leap second can only end a month, in UTC.
fn odd_times_of_day() -> List<Text> {
  var times: List<Text> = ["23:59:60Z", "23:59:60.5Z", "22:59:60-01:00"]
  for clock in ["00:00:00", "23:59:00", "23:59:59", "23:59:59.999999", "23:59:59.9999999"] {
    for offset in ["Z", "+00:01", "-00:01", "+23:59", "-23:59"] { times.push(clock + offset) }
  }

  times
}

// An offset or a leap second can carry a time past the end of what RFC 3339 can say in UTC.
// `time.parse` refuses those, though a JSON body's reader doesn't.
test "a future deadline is taken just if it can be shown in RFC 3339" with scenarios {
  with_server(() => {
    for time_of_day in odd_times_of_day() {
      for year in [2030, 9998, 9999] {
        sent = "{year}-12-31T{time_of_day}"
        reply = put_deadline(officer(), sent)
        if time.parse(sent) is some(moment) {
          expect time.parse(reply.text_at("deadline")) == some(moment)
        } else {
          expect refusal(reply) == "400 far_deadline"
        }
      }
    }
  })
}

// Each item of a page of the record, as its deadline, who set it and whether it reopened the round.
fn summaries(page: Reply) -> List<Text> {
  List.filled_by(page.int_at("items.size"), at => {
    item = "items.{at}"
    "{page.text_at("{item}.deadline")} {page.text_at("{item}.by")} {page.json_at("{item}.reopened")}"
  })
}

test "everyone can see each deadline, who set it and whether it reopened the round" with scenarios {
  with_server(() => {
    clients = [enroll("Ann", 100).family, add_school("Oak").client, officer()]
    (a, b, c) = ("2027-03-01T10:00:00.000Z", "2027-03-01T09:30:00.000Z", "2027-03-01T11:00:00.000Z")
    expect put_deadline(officer(), a).status() == 200
    expect put_deadline(officer("omar"), b).status() == 200
    wait(45m)
    expect refusal(put_deadline(officer(), b)) == "400 past_deadline"
    expect put_deadline(officer(), c).status() == 200

    record = officer().get("/round/deadlines")
    expect summaries(record) == ["{a} olga false", "{b} omar false", "{c} olga true"]
    expect record.text_at("items.1.at").starts_with("2027-03-01T09:00:")
    expect record.text_at("items.2.at").starts_with("2027-03-01T09:45:")
    expect clients.all(client => client.get("/round/deadlines").body == record.body)
    expect anonymous().get("/round/deadlines").status() == 401

    first = officer().get("/round/deadlines?limit=2")
    second = officer().get("/round/deadlines?limit=2&from={first.text_at("next")}")
    expect summaries(first).size == 2 and summaries(second) == ["{c} olga true"]
    expect second.json_at("next") == "null"

    wait(2h)
    expect post_match().status() == 200
    expect refusal(put_deadline(officer(), "2027-03-02T10:00:00Z")) == "409 already_matched"
    expect clients.all(client => client.get("/round/deadlines").body == record.body)
    kill()
    start([])
    expect clients.all(client => client.get("/round/deadlines").body == record.body)
  })
}

test "the same date goes on the record again, but whatever fails, a retry doesn't" with scenarios {
  with_server(() => {
    date = "2027-04-01T10:00:00.000Z"
    expect put_deadline(officer(), date).status() == 200
    omar = officer("omar").with_header("idempotency-key", "once")
    _ = simulate(() => put_deadline(omar, date))
    expect put_deadline(omar, date).status() == 200
    expect summaries(officer().get("/round/deadlines"))
      == ["{date} olga false", "{date} omar false"]
  })
}

test "when two officers set a deadline at once, the first reopens the round and the last stands"
    with scenarios {
  with_server(() => {
    pass_deadline()
    _ = simulate(only: [], () => tasks.map_index(2, at => {
      put_deadline(officer(if at == 0 { "olga" } else { "omar" }), "2027-04-0{at + 1}T10:00:00Z")
    }))

    record = officer().get("/round/deadlines")
    expect record.int_at("items.size") == 3
    expect record.json_at("items.1.reopened") == "true"
      and record.json_at("items.2.reopened") == "false"
    expect record.text_at("items.2.deadline") == officer().get("/round").text_at("deadline")
  })
}
