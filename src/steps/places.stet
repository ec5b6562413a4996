// What every move after the match does, whichever step makes it.
part of steps

// The child stops asking for any school but those that their family ranked higher, so that a later
// decision can't send them somewhere worse. For the waiting lists, the place itself does that.
fn move_child(edit state: State, child: Str, place: Place) {
  claim state.places.row(child) == some(place)
  claim state.places.differs_only_at((old state).places, child)
  claim every school: Text {
    fairness.roll(state, school)
      == fairness.roll(old state, school)
        + (if place.school == school { 1 } else { 0 })
        - (if fairness.school_of(old state, child) == some(school) { 1 } else { 0 })
  }

  claim upholds_the_same(old state, state)

  better = state.choices_above(child, place.school)
  end_appeals(edit state, child, except: better, status: :lapsed)
  state.places.put(child, place)
}
