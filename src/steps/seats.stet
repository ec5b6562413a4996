// Authorizing an extra seat.
part of steps

pub fn authorize_extra_seat(edit state: State, edit tx: Tx, school: Str, ruling: Ruling) {
  refuse.unless_school_exists(state, school)
  refuse.unless_matched(state)
  state.extra_seats.insert((school, tx.new_id()), ruling)
}
