// Making, deciding and ending appeals.
part of steps

// Gives an appeal's child a seat that's free.
pub fn uphold(edit state: State, id: Str, appeal: Appeal, ruling: Ruling) {
  claim succeeds == ((old state).placed_at(appeal.school) < (old state).seats_at(appeal.school))
  claim if succeeds {
    state.places.row(appeal.child) == some(Place { school: appeal.school, means: :by_appeal })
      and state.appeals.row(id)?.status == :upheld
  }

  // Nobody is displaced.
  claim state.places.differs_only_at((old state).places, appeal.child)

  claim if succeeds and appeal.leave_waiting_lists {
    every school: Text { not fairness.is_waiting(state, appeal.child, school) }
  }

  claim fairness.nobody_starts_waiting(old state, state)

  // No other appeal is upheld.
  claim every other: Text {
    if other != id and state.appeals.row(other)?.status == :upheld {
      state.appeals.row(other) == (old state).appeals.row(other)
    }
  }

  if state.placed_at(appeal.school) >= state.seats_at(appeal.school) {
    fail error.conflict("The school is full, so this needs an extra seat.", code: "no_seat")
  }

  // The new place may be lower than the old, and that mustn't bring back a wait that has ended.
  waits = if appeal.leave_waiting_lists { [] } else { state.waits_of(appeal.child) }
  stop_waiting(edit state, appeal.child, except: waits)

  state.appeals.put(id, Appeal { ..appeal, status: :upheld, ruling })
  move_child(edit state, appeal.child, Place { school: appeal.school, means: :by_appeal })
}

type Unheard = AppealStatus where it is :withdrawn | :lapsed

fn end_appeals(edit state: State, child: Str, except: [Text], status: Unheard) {
  claim upholds_the_same(old state, state)

  for (id, appeal) in state.appeals.all_with_key(it => it.child, child).to_list() {
    if appeal.status is :open and not except.has(appeal.school) {
      state.appeals.put(id, Appeal { ..appeal, status })
    }
  }
}

spec fn upholds_the_same(before: State, after: State) -> Bool {
  every id: Text {
    if before.appeals.row(id)?.status == :upheld or after.appeals.row(id)?.status == :upheld {
      after.appeals.row(id) == before.appeals.row(id)
    }
  }
}
