import ./sample { child_id, Few, Sample, school_id }

test "in any district, a waiting list has the children who were turned away, by priority" (
  district: Sample,
  school: Few,
) {
  state = district.matched()
  waiting = waiting_list(state, school_id(school))
    .map(id => id.trim_prefix("child").to_int() else panic("not an id"))
  for child, application in district.children {
    first_of_two = application.ranking.first_where(each => {
      each == school or state.results.get(child_id(child)) == some(school_id(each))
    })

    is_placed_there = state.results.get(child_id(child)) == some(school_id(school))
    expect waiting.has(child) == (first_of_two == some(school) and not is_placed_there)
  }

  for at in 1..waiting.size {
    expect district.has_priority(school, waiting[at - 1], waiting[at])
  }
}

test "in any district, a child's position is where the school's waiting list has them" (
  district: Sample,
  school: Few,
  has_left: [Bool; 7],
) {
  var state = district.matched()
  for child in 0..7 {
    if has_left[child] {
      state.done_waiting.insert((child_id(child), school_id(school)), ())
    }
  }

  waiting = waiting_list(state, school_id(school))
  for child in 0..7 {
    expect position(state, school_id(school), child_id(child))
      == waiting.find(child_id(child)).map(at => at + 1)
  }
}
