// The rules on waiting lists, and on the late choices that put a child on one.
part of state

fn waiting_list_rules(before: State, after: State, edit tx: Tx) {
  // What's proved in its place is `admissions_lead_up`, below.
  tx.guard_rule(
    "a waiting list moves a child only to a higher choice",
    waiting_lists_lead_up(before, after),
  )

  tx.guard_rule(
    "only their family or a move takes a child off a waiting list, for good",
    waiting_lists_are_kept(before, after, tx),
  )

  ended_as_asked = tx.keeps_rule(
    "winning an appeal that says so ends every wait",
    waits_end_as_asked(before, after),
  )
  proved require ended_as_asked

  only_added = tx.keeps_rule(
    "late choices are only added, for a child who may wait",
    late_choices_are_added(before, after),
  )
  proved require only_added

  if not tx.skips_proof {
    proved require fairness.admits_in_order(before, after)
    proved require fairness.admissions_lead_up(before, after)
    proved require fairness.late_choosers_wait_their_turn(before, after)
    proved require if fairness.no_late_chooser_is_ahead(before) {
      fairness.no_late_chooser_is_ahead(after)
    }

    proved require if before.is_matched() { fairness.only_late_choices_start_waits(before, after) }
  }
}

fn waiting_lists_lead_up(before: State, after: State) -> Bool {
  after.places.all_changes(before.places, (child, was, now) => {
    place = now else return true
    place.means is not :by_waiting_list
      or before.choices_above(child, was?.school).has(place.school)
  })
}

// Without this, an officer could reach the second child on a list by first striking off the first.
fn waiting_lists_are_kept(before: State, after: State, tx: Tx) -> Bool {
  after.done_waiting.all_changes(before.done_waiting, ((child, school), _, now) => {
    if now is none { return false }
    if is_by_family(before, tx, child) { return true }
    if wins_and_leaves_now(before, after, child) { return true }

    // This only writes down the end of a wait that was over already.
    if before.choices_of(child).has(school) and not before.is_waiting(child, school) { return true }
    place = after.places.get(child) else return false
    before.places.get(child) != some(place)
      and not before.choices_above(child, place.school).has(school)
  })
}

// Whether this change upholds an open appeal in which that child's family asked to stop waiting.
fn wins_and_leaves_now(before: State, after: State, child: Str) -> Bool {
  before.appeals.all_with_key(it => it.child, child).to_list().any(((id, appeal)) => {
    appeal.status is :open
      and appeal.leave_waiting_lists
      and after.appeals.get(id)?.status == :upheld
  })
}

// This goes by the appeal as it was made, so a route can't get round it by dropping the field.
fn waits_end_as_asked(before: State, after: State) -> Bool {
  after.appeals.all_changes(before.appeals, (_, was, now) => {
    made = was else return true
    if not made.leave_waiting_lists or now?.status != :upheld { return true }
    after.choices_of(made.child).all(school => not after.is_waiting(made.child, school))
  })
}

fn late_choices_are_added(before: State, after: State) -> Bool {
  after.late_choices.all_changes(before.late_choices, (child, _, _) => {
    (earlier, late) = (before.late_choices_of(child), after.late_choices_of(child))
    before.is_matched()
      and not before.places.has(child)
      and not before.has_left_waiting_lists(child)
      and late.first_items(earlier.size) == earlier
  })
}
