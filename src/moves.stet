// How a child's place changes after the match.
import error
import ./allocation
import ./fairness
import ./state { Appeal, AppealStatus, Move, Place, Ruling, State }

// Gives an appeal's child a seat that's free.
pub fn uphold(edit state: State, id: Str, appeal: Appeal, ruling: Ruling) {
  claim succeeds == ((old state).placed_at(appeal.school) < (old state).seats_at(appeal.school))
  claim if succeeds {
    state.places.row(appeal.child) == some(Place { school: appeal.school, means: :by_appeal })
      and state.appeals.row(id)?.status == :upheld
  }

  // Nobody is displaced.
  claim state.places.differs_only_at((old state).places, appeal.child)

  claim if succeeds and appeal.leave_waiting_lists {
    every school: Text { not fairness.is_waiting(state, appeal.child, school) }
  }

  claim fairness.nobody_starts_waiting(old state, state)

  // No other appeal is upheld.
  claim every other: Text {
    if other != id and state.appeals.row(other)?.status == :upheld {
      state.appeals.row(other) == (old state).appeals.row(other)
    }
  }

  if state.placed_at(appeal.school) >= state.seats_at(appeal.school) {
    fail error.conflict("The school is full, so this needs an extra seat.", code: "no_seat")
  }

  // The new place may be lower than the old, and that mustn't bring back a wait that has ended.
  waits = if appeal.leave_waiting_lists { [] } else { state.waits_of(appeal.child) }
  stop_waiting(edit state, appeal.child, except: waits)

  state.appeals.put(id, Appeal { ..appeal, status: :upheld, ruling })
  move_child(edit state, appeal.child, Place { school: appeal.school, means: :by_appeal })
}

// Gives a vacancy to the child at the head of a school's waiting list, and returns that child.
pub fn admit_next(edit state: State, school: Str) -> Text {
  claim if succeeds {
    (old state).placed_at(school) < (old state).capacity_of(school)
  }

  claim if succeeds {
    (old state).is_waiting(result, school)
      and state.places.row(result) == some(Place { school, means: :by_waiting_list })
  }

  // Nobody is passed over.
  claim if succeeds {
    every other: Text {
      if fairness.is_waiting(old state, other, school) {
        not fairness.stands_ahead(old state, school, other, result)
      }
    }
  }

  // Nobody is displaced.
  claim if succeeds { state.places.differs_only_at((old state).places, result) }

  if state.vacancies_at(school) == 0 {
    fail error.conflict("The school has no vacancy.", code: "no_seat")
  }

  waiting = allocation.waiting_list(state, school)
  child = waiting.first() else fail error.conflict("Nobody is waiting.", code: "nobody_waiting")
  move_child(edit state, child, Place { school, means: :by_waiting_list })
  child
}

// Does what `admit_next` would, if it were repeated until no school had both a vacancy and a child
// waiting. It records each move under this clearing's id, and returns how many there were.
pub fn clear(edit state: State, id: Str) -> Int {
  moved = allocation.reallocate(state)
  save_moves(edit state, id, moved)
  moved.size
}

fn save_moves(edit state: State, id: Str, moved: [(Text, Text)]) {
  for (child, school) in moved {
    move = Move { from: state.places.get(child)?.school, to: school }
    state.clearing_moves.insert((id, child), move)
    move_child(edit state, child, Place { school, means: :by_waiting_list })
  }
}

// The family gives up its child's place, and all that it's waiting or appealing for.
pub fn withdraw(edit state: State, child: Str) {
  end_appeals(edit state, child, except: [], status: :withdrawn)
  stop_waiting(edit state, child, except: [])
  state.places.remove(child)
  state.withdrawn.put(child, ())
}

// The child stops asking for any school but those that their family ranked higher, so that a later
// decision can't send them somewhere worse. For the waiting lists, the place itself does that.
fn move_child(edit state: State, child: Str, place: Place) {
  claim state.places.row(child) == some(place)
  claim state.places.differs_only_at((old state).places, child)
  claim every id: Text {
    if (old state).appeals.row(id)?.status == :upheld { state.appeals.row(id)?.status == :upheld }
  }

  better = state.choices_above(child, place.school)
  end_appeals(edit state, child, except: better, status: :lapsed)
  state.places.put(child, place)
}

type Unheard = AppealStatus where it is :withdrawn | :lapsed

fn end_appeals(edit state: State, child: Str, except: [Text], status: Unheard) {
  for (id, appeal) in state.appeals.all_with_key(it => it.child, child).to_list() {
    if appeal.status is :open and not except.has(appeal.school) {
      state.appeals.put(id, Appeal { ..appeal, status })
    }
  }
}

fn stop_waiting(edit state: State, child: Str, except: [Text]) {
  claim every school: Text {
    if fairness.is_waiting(state, child, school) { except.has(school) }
  }

  claim fairness.nobody_starts_waiting(old state, state)

  for school in state.choices_of(child) {
    if not except.has(school) { state.done_waiting.put((child, school), ()) }
  }
}
