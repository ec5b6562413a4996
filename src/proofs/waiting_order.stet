// Why nobody is on a waiting list twice.
part of waiting_order

spec fn has_no_repeats(children: [Text]) -> Bool {
  every child in children { children.count(each => each == child) == 1 }
}

proof fn groups_have_no_repeats(state: State, school: Id, on_time: [Text], late: [Text]) {
  require has_no_repeats(on_time) and has_no_repeats(late)
  require every child in on_time { fairness.is_ranked(state, child, school) }
  require every child in late { not fairness.is_ranked(state, child, school) }
  claim has_no_repeats(on_time + late)
}
