// Running a clearing.
part of steps

// Returns the clearing's id and its record.
pub fn run_clearing(edit state: State, edit tx: Tx) -> (Text, Clearing) {
  refuse.unless_matched(state)
  id = tx.new_id()
  clearing = Clearing { by: tx.user_id, at: tx.now, moved: clear(edit state, id) }
  state.clearings.insert(id, clearing)
  (id, clearing)
}

// Does what `admit_next` would, if it were repeated until no school had both a vacancy and a child
// waiting. It records each move under this clearing's id, and returns how many there were.
fn clear(edit state: State, id: Str) -> Int {
  claim fairness.nobody_waits_for_a_vacancy(state)
  claim fairness.admits_in_order(old state, state)
  claim fairness.nobody_starts_waiting(old state, state)
  claim upholds_the_same(old state, state)

  // A child stays as they were, or goes to a school that they were waiting for and that has room.
  claim every child: Text {
    state.places.row(child) == (old state).places.row(child)
      or (state.places.row(child) is some(place)
        and place.means is :by_waiting_list
        and fairness.is_waiting(old state, child, place.school)
        and fairness.roll(state, place.school) <= fairness.capacity(state, place.school)
        and state.placed_at(place.school) <= fairness.capacity(state, place.school))
  }

  moved = clearing_plan.work_out(state)
  save_moves(edit state, id, moved)

  // The rules count by the index, and a proof can't tell that it agrees with the rows.
  if moved.any(((_, school)) => state.placed_at(school) > state.capacity_of(school)) {
    panic("a clearing overfills no school")
  }

  moved.size
}

fn save_moves(edit state: State, id: Str, moved: [(Text, Text)]) {
  claim are_made(old state, state, moved)
  claim upholds_the_same(old state, state)

  for at, (child, school) in moved {
    invariant are_made(old state, state, moved[..at])

    // So `insert` would panic at a child who came twice.
    invariant every (each, _) in moved[..at] { state.clearing_moves.row((id, each)) is not none }

    move = Move { from: state.places.get(child)?.school, to: school }
    state.clearing_moves.insert((id, child), move)
    move_child(edit state, child, Place { school, means: :by_waiting_list })
  }
}

spec fn are_made(before: State, after: State, moved: [(Text, Text)]) -> Bool {
  (every (child, school) in moved {
    after.places.row(child) == some(Place { school, means: :by_waiting_list })
  })
    and (every child: Text {
      after.places.row(child) == before.places.row(child)
        or any (each, _) in moved { each == child }
    })
    and every school: Text {
      fairness.roll(after, school)
        == fairness.roll(before, school) + clearing_plan.gain(before, moved, school)
    }
}
