// Setting the deadline, and the policies and rankings that it fixes.
part of steps

// RFC 3339 can't show this moment in UTC, or any later one.
const year_10000 = Moment.from_seconds(253_402_300_800)

// This can reopen a closed round, after officers have seen the rankings, so the record says if it
// did.
pub fn set_deadline(edit state: State, edit tx: Tx, deadline: Moment) {
  refuse.if_matched(state)
  error.check(deadline > tx.now, "The deadline has to be in the future.", code: "past_deadline")
  error.check(
    deadline < year_10000,
    "The deadline can't be after the year 9999 in UTC.",
    code: "far_deadline",
  )

  row = DeadlineSet { deadline, by: tx.user_id, at: tx.now, reopened: state.is_closed(tx.now) }
  state.deadlines.insert(tx.new_id(), row)
  lottery_seed = state.round?.lottery_seed else lottery.new_seed()
  state.round = Round { deadline, lottery_seed }
}

pub fn set_policy(edit state: State, now: Moment, school: Str, policy: Policy) -> School {
  refuse.if_closed(state, now)
  published = School { ..error.found(state.schools.get(school)), policy }
  state.schools.put(school, published)
  published
}

pub fn set_ranking(edit state: State, now: Moment, child: Str, schools: Choices) {
  refuse.if_closed(state, now)
  check_schools(state, schools)
  state.rankings.put(child, SchoolList { schools: Frozen.of(schools) })
}

fn check_schools(state: State, chosen: [Text]) {
  for at, school in chosen {
    refuse.unless_published(state, school)
    error.check(not chosen[..at].has(school), "A school is ranked twice.", code: "repeated_school")
  }
}
