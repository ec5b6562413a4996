// The rules on a school's seats, and on the record of its extra ones.
part of state

fn seat_rules(before: State, after: State, edit tx: Tx) {
  // It's proved of every change after the match. For the match itself, see `is_fair_match`.
  none_overfilled = seats_suffice(before, after)
  tx.guard_rule("no school has more children than seats", none_overfilled)
  proved require tx.skips_proof or not before.is_matched() or none_overfilled

  stays_on_record = tx.keeps_rule(
    "an extra seat stays on the record, under its author's name",
    extra_seats_are_recorded(before, after, tx),
  )
  proved require stays_on_record

  tx.guard_rule(
    "only an officer puts an extra seat on the record",
    is_by_officer(tx) or is_unchanged(before.extra_seats, after.extra_seats),
  )
}

fn seats_suffice(before: State, after: State) -> Bool {
  after.places.all_new_values(
    before.places,
    place => place.school,
    school => has_seats(after, school),
  )
    and after.schools.all_changes(before.schools, (school, _, _) => {
      has_seats(after, school) or after.seats_at(school) >= before.seats_at(school)
    })
}

fn has_seats(state: State, school: Str) -> Bool {
  state.placed_at(school) <= state.seats_at(school)
}

fn extra_seats_are_recorded(before: State, after: State, tx: Tx) -> Bool {
  after.extra_seats.all_changes(before.extra_seats, (_, was, now) => {
    was is none and now?.by == some(tx.user_id)
  })
}
