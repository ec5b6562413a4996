// The rules on withdrawing a child, and on undoing that.
part of state

fn withdrawal_rules(before: State, after: State, edit tx: Tx) {
  remembered = tx.keeps_rule(
    "the place that was last given up is remembered",
    given_up_places_are_remembered(before, after),
  )
  proved require remembered

  // It's proved only of the step `undo_withdrawal`, and not of every route.
  tx.guard_rule(
    "an undoing leaves a child waiting only for higher choices",
    undoing_keeps_only_higher_waits(before, after),
  )

  tx.guard_rule(
    "only their family withdraws a child, or brings them back",
    families_withdraw(before, after, tx),
  )

  tx.guard_rule("only their family undoes a child's withdrawal", families_undo(before, after, tx))
}

fn given_up_places_are_remembered(before: State, after: State) -> Bool {
  after.places.all_changes(before.places, (child, was, now) => {
    now is not none or after.given_up.get(child) == was
  })
    and after.given_up.all_changes(before.given_up, (child, _, now) => {
      now is not none and now == before.places.get(child) and not after.places.has(child)
    })
}

// Whether a child has no place, and this is the one that they last gave up.
fn may_come_back(state: State, child: Str, place: Place) -> Bool {
  state.given_up.get(child) == some(place) and not state.places.has(child)
}

// Winning the same place again by a new appeal isn't an undoing.
fn undoing_keeps_only_higher_waits(before: State, after: State) -> Bool {
  after.places.all_changes(before.places, (child, _, now) => {
    place = now else return true
    if not may_come_back(before, child, place) { return true }
    if is_upheld_now(before, after, child, place.school) { return true }
    choices = after.choices_of(child)
    higher = choices[..choices.find(place.school) else 0]
    after.waits_of(child).all(school => higher.has(school))
  })
}

fn families_withdraw(before: State, after: State, tx: Tx) -> Bool {
  after.withdrawn.all_changes(before.withdrawn, (child, _, _) => is_by_family(before, tx, child))
}

// A child can also win the same place again by a new appeal, which an officer decides.
fn families_undo(before: State, after: State, tx: Tx) -> Bool {
  if not before.is_matched() { return true }
  after.places.all_changes(before.places, (child, _, now) => {
    place = now else return true
    not may_come_back(before, child, place)
      or is_by_family(before, tx, child)
      or is_earned(before, after, child, place)
  })
}
