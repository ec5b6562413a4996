// The rules on who may give a child a place or take it away, and on what grounds.
part of state

fn place_rules(before: State, after: State, edit tx: Tx) {
  earned = tx.keeps_rule(
    "a move takes an upheld appeal, a vacancy that was waited for, or a place that was given up",
    moves_are_earned(before, after),
  )
  proved require earned

  tx.guard_rule("only an officer gives a child a new place", officers_place(before, after, tx))
  tx.guard_rule("only their family takes a child's place away", places_are_kept(before, after, tx))

  if not tx.skips_proof {
    proved require if before.is_matched() { fairness.displaces_nobody(before, after) }
  }
}

fn moves_are_earned(before: State, after: State) -> Bool {
  if not before.is_matched() { return true }
  after.places.all_changes(before.places, (child, _, now) => {
    place = now else return true
    is_earned(before, after, child, place) or may_come_back(before, child, place)
  })
}

fn is_earned(before: State, after: State, child: Str, place: Place) -> Bool {
  Place { school, means } = place
  match means {
    :by_match => false
    :by_appeal => is_upheld_now(before, after, child, school)

    // Extra seats are for appeals, so they don't count here.
    :by_waiting_list =>
      before.is_waiting(child, school) and after.placed_at(school) <= before.capacity_of(school)
  }
}

fn officers_place(before: State, after: State, tx: Tx) -> Bool {
  is_by_officer(tx) or after.places.all_changes(before.places, (child, _, now) => {
    place = now else return true
    may_come_back(before, child, place)
  })
}

fn places_are_kept(before: State, after: State, tx: Tx) -> Bool {
  after.places.all_changes(before.places, (child, _, place) => {
    place is not none or is_by_family(before, tx, child)
  })
}
