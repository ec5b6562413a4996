// How a child's place changes after the match.
import error
import ./clearing_plan
import ./fairness
import ./state { Appeal, AppealStatus, Move, Place, Ruling, State }
import ./waiting_order

// Gives an appeal's child a seat that's free.
pub fn uphold(edit state: State, id: Str, appeal: Appeal, ruling: Ruling) {
  claim succeeds == ((old state).placed_at(appeal.school) < (old state).seats_at(appeal.school))
  claim if succeeds {
    state.places.row(appeal.child) == some(Place { school: appeal.school, means: :by_appeal })
      and state.appeals.row(id)?.status == :upheld
  }

  // Nobody is displaced.
  claim state.places.differs_only_at((old state).places, appeal.child)

  claim if succeeds and appeal.leave_waiting_lists {
    every school: Text { not fairness.is_waiting(state, appeal.child, school) }
  }

  claim fairness.nobody_starts_waiting(old state, state)

  // No other appeal is upheld.
  claim every other: Text {
    if other != id and state.appeals.row(other)?.status == :upheld {
      state.appeals.row(other) == (old state).appeals.row(other)
    }
  }

  if state.placed_at(appeal.school) >= state.seats_at(appeal.school) {
    fail error.conflict("The school is full, so this needs an extra seat.", code: "no_seat")
  }

  // The new place may be lower than the old, and that mustn't bring back a wait that has ended.
  waits = if appeal.leave_waiting_lists { [] } else { state.waits_of(appeal.child) }
  stop_waiting(edit state, appeal.child, except: waits)

  state.appeals.put(id, Appeal { ..appeal, status: :upheld, ruling })
  move_child(edit state, appeal.child, Place { school: appeal.school, means: :by_appeal })
}

// Gives a vacancy to the child at the head of a school's waiting list, and returns that child.
pub fn admit_next(edit state: State, school: Str) -> Text {
  claim if succeeds {
    (old state).placed_at(school) < (old state).capacity_of(school)
  }

  claim if succeeds {
    (old state).is_waiting(result, school)
      and state.places.row(result) == some(Place { school, means: :by_waiting_list })
  }

  // Nobody is passed over.
  claim if succeeds {
    every other: Text {
      if fairness.is_waiting(old state, other, school) {
        not fairness.stands_ahead(old state, school, other, result)
      }
    }
  }

  // Nobody is displaced.
  claim if succeeds { state.places.differs_only_at((old state).places, result) }

  if state.vacancies_at(school) == 0 {
    fail error.conflict("The school has no vacancy.", code: "no_seat")
  }

  waiting = waiting_order.waiting_list(state, school)
  child = waiting.first() else fail error.conflict("Nobody is waiting.", code: "nobody_waiting")
  move_child(edit state, child, Place { school, means: :by_waiting_list })
  child
}

// Does what `admit_next` would, if it were repeated until no school had both a vacancy and a child
// waiting. It records each move under this clearing's id, and returns how many there were.
pub fn clear(edit state: State, id: Str) -> Int {
  claim fairness.nobody_waits_for_a_vacancy(state)
  claim fairness.admits_in_order(old state, state)
  claim fairness.nobody_starts_waiting(old state, state)
  claim upholds_the_same(old state, state)

  // A child stays as they were, or goes to a school that they were waiting for and that has room.
  claim every child: Text {
    state.places.row(child) == (old state).places.row(child)
      or (state.places.row(child) is some(place)
        and place.means is :by_waiting_list
        and fairness.is_waiting(old state, child, place.school)
        and fairness.roll(state, place.school) <= fairness.capacity(state, place.school)
        and state.placed_at(place.school) <= fairness.capacity(state, place.school))
  }

  moved = clearing_plan.work_out(state)
  save_moves(edit state, id, moved)

  // The rules count by the index, and a proof can't tell that it agrees with the rows.
  if moved.any(((_, school)) => state.placed_at(school) > state.capacity_of(school)) {
    panic("a clearing overfills no school")
  }

  moved.size
}

fn save_moves(edit state: State, id: Str, moved: [(Text, Text)]) {
  claim are_made(old state, state, moved)
  claim upholds_the_same(old state, state)

  for at, (child, school) in moved {
    invariant are_made(old state, state, moved[..at])

    // So `insert` would panic at a child who came twice.
    invariant every (each, _) in moved[..at] { state.clearing_moves.row((id, each)) is not none }

    move = Move { from: state.places.get(child)?.school, to: school }
    state.clearing_moves.insert((id, child), move)
    move_child(edit state, child, Place { school, means: :by_waiting_list })
  }
}

spec fn are_made(before: State, after: State, moved: [(Text, Text)]) -> Bool {
  (every (child, school) in moved {
    after.places.row(child) == some(Place { school, means: :by_waiting_list })
  })
    and (every child: Text {
      after.places.row(child) == before.places.row(child)
        or any (each, _) in moved { each == child }
    })
    and every school: Text {
      fairness.roll(after, school)
        == fairness.roll(before, school) + clearing_plan.gain(before, moved, school)
    }
}

// The family gives up its child's place, and all that it's waiting or appealing for.
pub fn withdraw(edit state: State, child: Str) {
  end_appeals(edit state, child, except: [], status: :withdrawn)
  stop_waiting(edit state, child, except: [])
  if state.places.get(child) is some(place) { state.given_up.put(child, place) }
  state.places.remove(child)
  state.withdrawn.put(child, ())
}

// Gives a child back the place that they last gave up, if its school has a seat free.
pub fn undo_withdrawal(edit state: State, child: Str) {
  claim succeeds
    == ((old state).places.row(child) is none
      and (old state).given_up.row(child) is some(last)
      and (old state).placed_at(last.school) < (old state).seats_at(last.school))

  claim if succeeds { fairness.is_restored(old state, state, child) }
  claim if succeeds { fairness.waits_only_for_higher_choices(state, child) }
  claim if fails { identical(state, old state) }

  // Nobody is displaced.
  claim state.places.differs_only_at((old state).places, child)

  claim fairness.nobody_starts_waiting(old state, state)
  claim opens_no_appeal(old state, state)

  if state.places.has(child) {
    fail error.conflict("The child has a place.", code: "already_placed")
  }

  place = state.given_up.get(child)
    else fail error.conflict("The child has given up no place.", code: "nothing_to_restore")
  if state.placed_at(place.school) >= state.seats_at(place.school) {
    fail error.conflict("The school has filled up since.", code: "no_seat")
  }

  // A proof starts from any rows at all, so it can't assume either of these.
  if place.means is :by_match and state.results.get(child) != some(place.school) {
    panic("a place by the match is the child's result")
  }

  if place.means is :by_waiting_list and state.is_waiting(child, place.school) {
    panic("the withdrawal ended that wait for good")
  }

  // Any choice would count as better than a school that they never listed, even a stopgap.
  if not state.choices_of(child).has(place.school) { stop_waiting(edit state, child, except: []) }

  move_child(edit state, child, place)
  state.withdrawn.remove(child)
}

// The child stops asking for any school but those that their family ranked higher, so that a later
// decision can't send them somewhere worse. For the waiting lists, the place itself does that.
fn move_child(edit state: State, child: Str, place: Place) {
  claim state.places.row(child) == some(place)
  claim state.places.differs_only_at((old state).places, child)
  claim every school: Text {
    fairness.roll(state, school)
      == fairness.roll(old state, school)
        + (if place.school == school { 1 } else { 0 })
        - (if fairness.school_of(old state, child) == some(school) { 1 } else { 0 })
  }

  claim upholds_the_same(old state, state)

  better = state.choices_above(child, place.school)
  end_appeals(edit state, child, except: better, status: :lapsed)
  state.places.put(child, place)
}

spec fn upholds_the_same(before: State, after: State) -> Bool {
  every id: Text {
    if before.appeals.row(id)?.status == :upheld or after.appeals.row(id)?.status == :upheld {
      after.appeals.row(id) == before.appeals.row(id)
    }
  }
}

spec fn opens_no_appeal(before: State, after: State) -> Bool {
  every id: Text {
    if after.appeals.row(id)?.status == :open { after.appeals.row(id) == before.appeals.row(id) }
  }
}

type Unheard = AppealStatus where it is :withdrawn | :lapsed

fn end_appeals(edit state: State, child: Str, except: [Text], status: Unheard) {
  claim upholds_the_same(old state, state)

  for (id, appeal) in state.appeals.all_with_key(it => it.child, child).to_list() {
    if appeal.status is :open and not except.has(appeal.school) {
      state.appeals.put(id, Appeal { ..appeal, status })
    }
  }
}

fn stop_waiting(edit state: State, child: Str, except: [Text]) {
  claim every school: Text {
    if fairness.choices(state, child).has(school) and not except.has(school) {
      state.done_waiting.row((child, school)) is not none
    }
  }

  claim every key: (Text, Text) {
    if (old state).done_waiting.row(key) is not none { state.done_waiting.row(key) is not none }
  }

  claim fairness.nobody_starts_waiting(old state, state)

  for school in state.choices_of(child) {
    if not except.has(school) { state.done_waiting.put((child, school), ()) }
  }
}
