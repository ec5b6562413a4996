// The rules that every change has to pass, whichever route made it. The routes refuse with their
// own errors first, so a change that breaks one of these is a bug, and nothing of it is saved.
import server/saved_state { Tx }
import ./state { Role, State }

pub inline fn enforce(before: State, after: State, edit tx: Tx) {
  // A new table won't compile until it's listed here.
  State {
    round: _,
    accounts: _,
    schools: _,
    families: _,
    children: _,
    rankings: _,
    claims: _,
    results: _,
    places: _,
    extra_seats: _,
    appeals: _,
    done_waiting: _,
  } = after

  tx.guard_rule("no school has more children than seats", seats_suffice(before, after))
  tx.guard_rule(
    "an extra seat stays on the record, under its officer's name",
    extra_seats_are_recorded(before, after, tx),
  )
  tx.guard_rule("only their family takes a child's place away", places_are_kept(before, after, tx))
  tx.guard_rule(
    "a child moves only to a school that they asked for",
    moves_were_asked_for(before, after),
  )
  tx.guard_rule("only a child's family ranks for them", families_rank(before, after, tx))
  tx.guard_rule(
    "rankings and policies are fixed at the deadline",
    deadline_is_kept(before, after, tx),
  )
  tx.guard_rule("the match is run once, after the deadline", match_is_final(before, after, tx))
}

fn seats_suffice(before: State, after: State) -> Bool {
  after.places.all_new_values(
    before.places,
    place => place.school,
    school => has_seats(after, school),
  ) and after.schools.all_changes(before.schools, (school, _, _) => has_seats(after, school))
}

fn has_seats(state: State, school: Str) -> Bool {
  state.placed_at(school) <= state.seats_at(school)
}

fn extra_seats_are_recorded(before: State, after: State, tx: Tx) -> Bool {
  after.extra_seats.all_changes(before.extra_seats, (_, was, now) => {
    was is none and now?.by == some(tx.user_id) and tx.role == Role.officer.number
  })
}

fn is_by_family(state: State, tx: Tx, child: Str) -> Bool {
  state.children.get(child)?.family == some(tx.user_id)
}

fn places_are_kept(before: State, after: State, tx: Tx) -> Bool {
  after.places.all_changes(before.places, (child, _, place) => {
    place is not none or is_by_family(before, tx, child)
  })
}

fn moves_were_asked_for(before: State, after: State) -> Bool {
  after.places.all_changes(before.places, (child, _, now) => {
    place = now else return true
    if not before.is_matched() { return before.choices_of(child).has(place.school) }
    appeals = before.appeals.all_with_key(it => it.child, child).values()
    before.is_waiting(child, place.school)
      or appeals.any(appeal => appeal.status is :open and appeal.school == place.school)
  })
}

fn families_rank(before: State, after: State, tx: Tx) -> Bool {
  after.rankings.all_changes(before.rankings, (child, _, _) => is_by_family(before, tx, child))
}

fn deadline_is_kept(before: State, after: State, tx: Tx) -> Bool {
  if not before.is_closed(tx.now) { return true }
  after.rankings.all_changes(before.rankings, (_, _, _) => false)
    and after.schools.all_changes(before.schools, (_, was, now) => was?.policy == now?.policy)
}

fn match_is_final(before: State, after: State, tx: Tx) -> Bool {
  if before.is_matched() {
    return after.round == before.round
      and after.results.all_changes(before.results, (_, _, _) => false)
  }

  not after.is_matched() or before.is_closed(tx.now)
}
