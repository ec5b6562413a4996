import json
import time
import server/scenarios { Reply, TestClient }
import ./district { add_school, officer, pass_deadline, refusal, with_server }

test "the round closes at its deadline, and an officer can extend it" with scenarios {
  with_server(() => {
    oak = add_school("Oak").client
    expect oak.get("/round").text_at("phase") == "open"
    pass_deadline()
    expect oak.get("/round").text_at("phase") == "closed"

    tomorrow = `{"deadline":"2027-03-02T10:00:00Z"}`
    expect oak.put("/round", tomorrow).status() == 403
    expect officer().put("/round", tomorrow).text_at("phase") == "open"
    expect refusal(officer().put("/round", `{"deadline":"2027-03-01T10:00:00Z"}`))
      == "400 past_deadline"
  })
}

test "the deadline's own moment is too late" {
  deadline = Moment.from_ms(1_000)
  state = State { round: Round { deadline, lottery_seed: "" } }
  expect not state.is_closed(deadline - 1ms) and state.is_closed(deadline)
}

test "setting the clock back doesn't reopen a round that has been matched" {
  deadline = Moment.from_ms(1_000)
  state = State {
    round: Round { deadline, lottery_seed: "", matched: state.Stamp { by: "olga", at: deadline } },
  }

  expect state.is_closed(Moment.epoch())
}

test "the lottery's seed is drawn once, and hidden until the match" with scenarios {
  with_server(() => {
    pass_deadline()
    first = officer().get("/round")
    extended = officer().put("/round", `{"deadline":"2027-03-02T10:00:00Z"}`)
    expect extended.text_at("lottery_seed_hash") == first.text_at("lottery_seed_hash")
    expect first.json_at("lottery_seed") == "null" and extended.json_at("lottery_seed") == "null"
  })
}

fn put_deadline(client: TestClient, deadline: Str) -> Reply {
  client.put("/round", json.object().put("deadline", deadline).finish())
}

test "a deadline can't fall after the year 9999 in UTC" with scenarios {
  with_server(() => {
    for far in ["9999-12-31T23:59:59-01:00", "9999-12-31T23:59:60Z"] {
      expect refusal(put_deadline(officer(), far)) == "400 far_deadline"
    }

    expect officer().get("/round").json_at("deadline") == "null"
    expect put_deadline(officer(), "9999-12-31T23:59:59Z").status() == 200
  })
}

// These are all valid on 31 December. A leap second can only end a month, in UTC.
fn odd_times_of_day() -> List<Text> {
  var times: List<Text> = ["23:59:60Z", "23:59:60.5Z", "22:59:60-01:00"]
  for clock in ["00:00:00", "23:59:00", "23:59:59", "23:59:59.999999", "23:59:59.9999999"] {
    for offset in ["Z", "+00:01", "-00:01", "+23:59", "-23:59"] { times.push(clock + offset) }
  }

  times
}

// An offset or a leap second can carry a time past the end of what RFC 3339 can say in UTC.
// `time.parse` refuses those, though a JSON body's reader doesn't.
test "a future deadline is taken just if it can be shown in RFC 3339" with scenarios {
  with_server(() => {
    for time_of_day in odd_times_of_day() {
      for year in [2030, 9998, 9999] {
        sent = "{year}-12-31T{time_of_day}"
        reply = put_deadline(officer(), sent)
        if time.parse(sent) is some(moment) {
          expect time.parse(reply.text_at("deadline")) == some(moment)
        } else {
          expect refusal(reply) == "400 far_deadline"
        }
      }
    }
  })
}
