// Getting on a waiting list, and coming off one.
part of steps

// Puts a child who has no place on more waiting lists.
pub fn choose_late(edit state: State, child: Str, added: [Text]) {
  refuse.unless_matched(state)
  error.check(not added.is_empty(), "Choose at least one school.", code: "no_schools")
  check_schools(state, added)
  if state.places.has(child) {
    fail error.conflict("The child has a place.", code: "already_placed")
  }

  if state.has_left_waiting_lists(child) {
    fail error.conflict("The child has left the waiting lists.", code: "left_waiting_lists")
  }

  // Otherwise a child could get back on a list that they've left.
  earlier = state.choices_of(child)
  if added.any(school => earlier.has(school)) {
    fail error.conflict("A school has been chosen already.", code: "already_chosen")
  }

  late = Choices.of(state.late_choices_of(child) + added)
    else fail error.conflict("A child can have 30 late choices at most.", code: "too_many")
  state.late_choices.put(child, SchoolList { schools: Frozen.of(late) })
  state.withdrawn.remove(child)
}

pub fn leave_waiting_list(edit state: State, child: Str, school: Str) {
  if not state.is_waiting(child, school) { fail error.not_found() }
  state.done_waiting.insert((child, school), ())
}

// Gives a vacancy to the child at the head of a school's waiting list, and returns that child.
pub fn admit_next(edit state: State, school: Str) -> Text {
  claim if succeeds {
    (old state).placed_at(school) < (old state).capacity_of(school)
  }

  claim if succeeds {
    (old state).is_waiting(result, school)
      and state.places.row(result) == some(Place { school, means: :by_waiting_list })
  }

  // Nobody is passed over.
  claim if succeeds {
    every other: Text {
      if fairness.is_waiting(old state, other, school) {
        not fairness.stands_ahead(old state, school, other, result)
      }
    }
  }

  // Nobody is displaced.
  claim if succeeds { state.places.differs_only_at((old state).places, result) }

  refuse.unless_school_exists(state, school)
  if state.vacancies_at(school) == 0 {
    fail error.conflict("The school has no vacancy.", code: "no_seat")
  }

  waiting = waiting_order.waiting_list(state, school)
  child = waiting.first() else fail error.conflict("Nobody is waiting.", code: "nobody_waiting")
  move_child(edit state, child, Place { school, means: :by_waiting_list })
  child
}

fn stop_waiting(edit state: State, child: Str, except: [Text]) {
  claim every school: Text {
    if fairness.choices(state, child).has(school) and not except.has(school) {
      state.done_waiting.row((child, school)) is not none
    }
  }

  claim every key: (Text, Text) {
    if (old state).done_waiting.row(key) is not none { state.done_waiting.row(key) is not none }
  }

  claim fairness.nobody_starts_waiting(old state, state)

  for school in state.choices_of(child) {
    if not except.has(school) { state.done_waiting.put((child, school), ()) }
  }
}
