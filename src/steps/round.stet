// Setting what the deadline fixes.
part of steps

pub fn set_ranking(edit state: State, now: Moment, child: Str, schools: Choices) {
  refuse.if_closed(state, now)
  check_schools(state, schools)
  state.rankings.put(child, Ranking { schools: Frozen.of(schools) })
}

fn check_schools(state: State, chosen: [Text]) {
  for at, school in chosen {
    refuse.unless_published(state, school)
    error.check(not chosen[..at].has(school), "A school is ranked twice.", code: "repeated_school")
  }
}
