// Withdrawing a child, and undoing that.
part of steps

// The family gives up its child's place, and all that it's waiting or appealing for.
pub fn withdraw(edit state: State, child: Str) {
  refuse.unless_matched(state)
  end_appeals(edit state, child, except: [], status: :withdrawn)
  stop_waiting(edit state, child, except: [])
  if state.places.get(child) is some(place) { state.given_up.put(child, place) }
  state.places.remove(child)
  state.withdrawn.put(child, ())
}

// Gives a child back the place that they last gave up, if its school has a seat free.
pub fn undo_withdrawal(edit state: State, child: Str) {
  claim succeeds
    == ((old state).is_matched()
      and (old state).places.row(child) is none
      and (old state).given_up.row(child) is some(last)
      and (old state).placed_at(last.school) < (old state).seats_at(last.school))

  claim if succeeds { fairness.is_restored(old state, state, child) }
  claim if succeeds { fairness.waits_only_for_higher_choices(state, child) }
  claim if fails { identical(state, old state) }

  // Nobody is displaced.
  claim state.places.differs_only_at((old state).places, child)

  claim fairness.nobody_starts_waiting(old state, state)
  claim opens_no_appeal(old state, state)

  refuse.unless_matched(state)
  if state.places.has(child) {
    fail error.conflict("The child has a place.", code: "already_placed")
  }

  place = state.given_up.get(child)
    else fail error.conflict("The child has given up no place.", code: "nothing_to_restore")
  if state.placed_at(place.school) >= state.seats_at(place.school) {
    fail error.conflict("The school has filled up since.", code: "no_seat")
  }

  // A proof starts from any rows at all, so it can't assume either of these.
  if place.means is :by_match and state.results.get(child) != some(place.school) {
    panic("a place by the match is the child's result")
  }

  if place.means is :by_waiting_list and state.is_waiting(child, place.school) {
    panic("the withdrawal ended that wait for good")
  }

  // Any choice would count as better than a school that they never listed, even a stopgap.
  if not state.choices_of(child).has(place.school) { stop_waiting(edit state, child, except: []) }

  move_child(edit state, child, place)
  state.withdrawn.remove(child)
}

spec fn opens_no_appeal(before: State, after: State) -> Bool {
  every id: Text {
    if after.appeals.row(id)?.status == :open { after.appeals.row(id) == before.appeals.row(id) }
  }
}
