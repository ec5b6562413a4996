// Making, deciding and ending appeals.
part of steps

const max_appeals_per_child = 60

// Returns the appeal's id.
pub fn add_appeal(edit state: State, edit tx: Tx, appeal: Appeal) -> Text {
  refuse.unless_matched(state)
  refuse.unless_published(state, appeal.school)
  refuse_needless(state, appeal.child, appeal.school)
  id = tx.new_id()
  state.appeals.insert(id, appeal)
  id
}

fn refuse_needless(state: State, child: Str, school: Str) {
  if state.places.get(child)?.school == some(school) {
    fail error.conflict("The child has a place there.", code: "already_placed")
  }

  earlier = state.appeals.all_with_key(it => it.child, child).values()
  if earlier.any(appeal => appeal.school == school and appeal.status is :open | :dismissed) {
    fail error.conflict(
      "An appeal for that school is open, or was dismissed.",
      code: "already_appealed",
    )
  }

  if earlier.size >= max_appeals_per_child {
    fail error.conflict(
      "A child can have {max_appeals_per_child} appeals at most.",
      code: "too_many",
    )
  }
}

pub fn withdraw_appeal(edit state: State, child: Str, id: Str) {
  appeal = error.found(state.appeals.get(id))
  if appeal.child != child { fail error.not_found() }
  refuse_unless_open(appeal)
  state.appeals.put(id, Appeal { ..appeal, status: :withdrawn })
}

pub type AppealVerdict = upheld | dismissed

pub fn decide_appeal(edit state: State, id: Str, verdict: AppealVerdict, ruling: Ruling) -> Appeal {
  appeal = error.found(state.appeals.get(id))
  refuse_unless_open(appeal)
  match verdict {
    :upheld => uphold(edit state, id, appeal, ruling)
    :dismissed => state.appeals.put(id, Appeal { ..appeal, status: :dismissed, ruling })
  }

  state.appeals.get(id) else panic("it was just saved")
}

fn refuse_unless_open(appeal: Appeal) {
  if appeal.status is not :open {
    fail error.conflict("The appeal is {appeal.status}.", code: "not_open")
  }
}

// Gives an appeal's child a seat that's free.
fn uphold(edit state: State, id: Str, appeal: Appeal, ruling: Ruling) {
  claim succeeds == ((old state).placed_at(appeal.school) < (old state).seats_at(appeal.school))
  claim if succeeds {
    state.places.row(appeal.child) == some(Place { school: appeal.school, means: :by_appeal })
      and state.appeals.row(id)?.status == :upheld
  }

  // Nobody is displaced.
  claim state.places.differs_only_at((old state).places, appeal.child)

  claim if succeeds and appeal.leave_waiting_lists {
    every school: Text { not fairness.is_waiting(state, appeal.child, school) }
  }

  claim fairness.nobody_starts_waiting(old state, state)

  // No other appeal is upheld.
  claim every other: Text {
    if other != id and state.appeals.row(other)?.status == :upheld {
      state.appeals.row(other) == (old state).appeals.row(other)
    }
  }

  if state.placed_at(appeal.school) >= state.seats_at(appeal.school) {
    fail error.conflict("The school is full, so this needs an extra seat.", code: "no_seat")
  }

  // The new place may be lower than the old, and that mustn't bring back a wait that has ended.
  waits = if appeal.leave_waiting_lists { [] } else { state.waits_of(appeal.child) }
  stop_waiting(edit state, appeal.child, except: waits)

  state.appeals.put(id, Appeal { ..appeal, status: :upheld, ruling })
  move_child(edit state, appeal.child, Place { school: appeal.school, means: :by_appeal })
}

type Unheard = AppealStatus where it is :withdrawn | :lapsed

fn end_appeals(edit state: State, child: Str, except: [Text], status: Unheard) {
  claim upholds_the_same(old state, state)

  for (id, appeal) in state.appeals.all_with_key(it => it.child, child).to_list() {
    if appeal.status is :open and not except.has(appeal.school) {
      state.appeals.put(id, Appeal { ..appeal, status })
    }
  }
}

spec fn upholds_the_same(before: State, after: State) -> Bool {
  every id: Text {
    if before.appeals.row(id)?.status == :upheld or after.appeals.row(id)?.status == :upheld {
      after.appeals.row(id) == before.appeals.row(id)
    }
  }
}
