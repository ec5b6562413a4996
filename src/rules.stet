// The rules that every change has to pass, whichever route made it. The routes refuse with their
// own errors first, so a change that breaks one of these is a bug, and nothing of it is saved.
//
// A rule is written in one of three ways:
// - A `keeps_rule` is checked on every change, and the `proved require` below it has every route
//   prove it too. Use that wherever the proof goes through.
// - A `guard_rule` is only checked. Most are about who is calling, and a proof doesn't know a
//   caller's role. Each of the others has a comment on what's proved in its place.
// - A line under `if not tx.skips_proof` is only proved, since it's about rows that the change
//   didn't touch. The `if` lets the tests break rules on purpose.
//
// If a change breaks several rules, the log and the tests are told of the first.
part of state

pub State is saved_state.Stored {
  fn rules(before: State, after: State, edit tx: Tx) {
    // A new table won't compile until it's listed here.
    State {
      round: _,
      deadlines: _,
      accounts: _,
      schools: _,
      families: _,
      children: _,
      rankings: _,
      claims: _,
      late_choices: _,
      results: _,
      places: _,
      extra_seats: _,
      appeals: _,
      done_waiting: _,
      withdrawn: _,
      given_up: _,
      clearings: _,
      clearing_moves: _,
    } = after

    enrollment_rules(before, after, edit tx)
    round_rules(before, after, edit tx)
    claim_rules(before, after, edit tx)
    match_rules(before, after, edit tx)
    seat_rules(before, after, edit tx)
    waiting_list_rules(before, after, edit tx)
    place_rules(before, after, edit tx)
    withdrawal_rules(before, after, edit tx)
    appeal_rules(before, after, edit tx)
    clearing_rules(before, after, edit tx)

    if not tx.skips_proof {
      proved require if before.is_valid() { after.is_valid() }
    }
  }

  // A token that was replaced while its request was running can't save anything.
  fn check_caller(self, user: saved_state.AppUser, _now: Moment) {
    hash = user.key_hash else return
    if @accounts.get(user.id)?.token_hash != some(hash) {
      fail error.new(401, code: "token_replaced")
    }
  }
}

fn match_rules(before: State, after: State, edit tx: Tx) {
  // It's proved below, but only of a state that's valid.
  nothing_is_early = match_comes_first(before, after)
  tx.guard_rule("nothing is given out before the match", nothing_is_early)

  // What's proved in its place is `is_fair_match`, below.
  tx.guard_rule(
    "the match places each child as its results say, at one of their choices",
    match_gives_its_results(before, after),
  )

  run_once =
    tx.keeps_rule("the match is run once, after the deadline", match_is_final(before, after, tx))
  proved require run_once

  inputs_settled = tx.keeps_rule(
    "applicants' homes and all claims are settled by the match",
    facts_are_settled(before, after),
  )
  proved require inputs_settled

  if not tx.skips_proof {
    proved require if before.is_valid() { nothing_is_early }
    proved require if before.is_valid() and after.is_matched() and not before.is_matched() {
      fairness.is_fair_match(before, after)
    }

    proved require if after.is_matched() { fairness.keeps_applicants_homes(before, after) }
    proved require fairness.corrections_move_nobody(before, after)
  }
}

fn seat_rules(before: State, after: State, edit tx: Tx) {
  // It's proved of every change after the match. For the match itself, see `is_fair_match`.
  none_overfilled = seats_suffice(before, after)
  tx.guard_rule("no school has more children than seats", none_overfilled)
  proved require tx.skips_proof or not before.is_matched() or none_overfilled

  stays_on_record = tx.keeps_rule(
    "an extra seat stays on the record, under its author's name",
    extra_seats_are_recorded(before, after, tx),
  )
  proved require stays_on_record

  tx.guard_rule(
    "only an officer puts an extra seat on the record",
    is_by_officer(tx) or is_unchanged(before.extra_seats, after.extra_seats),
  )
}

fn waiting_list_rules(before: State, after: State, edit tx: Tx) {
  // What's proved in its place is `admissions_lead_up`, below.
  tx.guard_rule(
    "a waiting list moves a child only to a higher choice",
    waiting_lists_lead_up(before, after),
  )

  tx.guard_rule(
    "only their family or a move takes a child off a waiting list, for good",
    waiting_lists_are_kept(before, after, tx),
  )

  ended_as_asked = tx.keeps_rule(
    "winning an appeal that says so ends every wait",
    waits_end_as_asked(before, after),
  )
  proved require ended_as_asked

  only_added = tx.keeps_rule(
    "late choices are only added, for a child who may wait",
    late_choices_are_added(before, after),
  )
  proved require only_added

  if not tx.skips_proof {
    proved require fairness.admits_in_order(before, after)
    proved require fairness.admissions_lead_up(before, after)
    proved require fairness.late_choosers_wait_their_turn(before, after)
    proved require if fairness.no_late_chooser_is_ahead(before) {
      fairness.no_late_chooser_is_ahead(after)
    }

    proved require if before.is_matched() { fairness.only_late_choices_start_waits(before, after) }
  }
}

fn place_rules(before: State, after: State, edit tx: Tx) {
  earned = tx.keeps_rule(
    "a move takes an upheld appeal, a vacancy that was waited for, or a place that was given up",
    moves_are_earned(before, after),
  )
  proved require earned

  tx.guard_rule("only an officer gives a child a new place", officers_place(before, after, tx))
  tx.guard_rule("only their family takes a child's place away", places_are_kept(before, after, tx))

  if not tx.skips_proof {
    proved require if before.is_matched() { fairness.displaces_nobody(before, after) }
  }
}

fn withdrawal_rules(before: State, after: State, edit tx: Tx) {
  remembered = tx.keeps_rule(
    "the place that was last given up is remembered",
    given_up_places_are_remembered(before, after),
  )
  proved require remembered

  // It's proved only of the step `undo_withdrawal`, and not of every route.
  tx.guard_rule(
    "an undoing leaves a child waiting only for higher choices",
    undoing_keeps_only_higher_waits(before, after),
  )

  tx.guard_rule(
    "only their family withdraws a child, or brings them back",
    families_withdraw(before, after, tx),
  )

  tx.guard_rule("only their family undoes a child's withdrawal", families_undo(before, after, tx))
}

fn appeal_rules(before: State, after: State, edit tx: Tx) {
  stays_won = tx.keeps_rule(
    "an appeal that has been won stays as it is",
    after.appeals.all_old_rows(before.appeals, appeal => appeal.status is not :upheld),
  )
  proved require stays_won

  tx.guard_rule(
    "a family makes an appeal, and an officer decides it once",
    appeals_are_heard(before, after, tx),
  )
}

fn clearing_rules(before: State, after: State, edit tx: Tx) {
  never_changes = tx.keeps_rule(
    "a clearing and the moves that it made never change",
    clearings_are_final(before, after),
  )
  proved require never_changes

  tx.guard_rule(
    "an officer's clearing goes on the record, with the moves that it made",
    clearings_are_recorded(before, after, tx),
  )
}

// What's true of the rows that a change doesn't read, in a data folder that began empty.
spec fn State.is_valid(self) -> Bool { @is_matched() or @has_given_nothing_out() }

pub spec fn State.has_given_nothing_out(self) -> Bool {
  every id: Text {
    @places.row(id) is none and @results.row(id) is none and @appeals.row(id) is none
  }
}

pub proof fn new_state_is_valid() {
  claim State {}.is_valid()
  claim fairness.no_late_chooser_is_ahead(State {})
}

// Whether this change adds, edits and removes no row of a table.
inline fn is_unchanged<K: store.SavedKey, V: Copy + Owned + Equal, In: store.Place<V>, By: store.Indexes<K, V>>(
  before: store.Table<K, V, In, By>,
  after: store.Table<K, V, In, By>,
) -> Bool {
  after.all_changes(before, (_, _, _) => false)
}

fn seats_suffice(before: State, after: State) -> Bool {
  after.places.all_new_values(
    before.places,
    place => place.school,
    school => has_seats(after, school),
  )
    and after.schools.all_changes(before.schools, (school, _, _) => {
      has_seats(after, school) or after.seats_at(school) >= before.seats_at(school)
    })
}

fn has_seats(state: State, school: Str) -> Bool {
  state.placed_at(school) <= state.seats_at(school)
}

fn extra_seats_are_recorded(before: State, after: State, tx: Tx) -> Bool {
  after.extra_seats.all_changes(before.extra_seats, (_, was, now) => {
    was is none and now?.by == some(tx.user_id)
  })
}

fn is_by_officer(tx: Tx) -> Bool { tx.role == Role.officer.number }

// Whether a ruling has the name of the officer who is making this change.
fn is_signed(ruling: Ruling?, tx: Tx) -> Bool {
  is_by_officer(tx) and ruling?.by == some(tx.user_id)
}

// The operator names the officers, so one could have the same name as a family's id.
fn is_by_family(state: State, tx: Tx, child: Str) -> Bool {
  tx.role == Role.family.number and state.children.get(child)?.family == some(tx.user_id)
}

fn places_are_kept(before: State, after: State, tx: Tx) -> Bool {
  after.places.all_changes(before.places, (child, _, place) => {
    place is not none or is_by_family(before, tx, child)
  })
}

fn families_withdraw(before: State, after: State, tx: Tx) -> Bool {
  after.withdrawn.all_changes(before.withdrawn, (child, _, _) => is_by_family(before, tx, child))
}

fn given_up_places_are_remembered(before: State, after: State) -> Bool {
  after.places.all_changes(before.places, (child, was, now) => {
    now is not none or after.given_up.get(child) == was
  })
    and after.given_up.all_changes(before.given_up, (child, _, now) => {
      now is not none and now == before.places.get(child) and not after.places.has(child)
    })
}

fn match_comes_first(before: State, after: State) -> Bool {
  if before.is_matched() { return true }
  places_nobody =
    is_unchanged(before.places, after.places) and is_unchanged(before.results, after.results)
  (after.is_matched() or places_nobody)
    and is_unchanged(before.extra_seats, after.extra_seats)
    and is_unchanged(before.appeals, after.appeals)
    and is_unchanged(before.done_waiting, after.done_waiting)
}

fn match_gives_its_results(before: State, after: State) -> Bool {
  if before.is_matched() { return true }
  after.places.all_changes(before.places, (child, _, now) => {
    place = now else return false
    place.means is :by_match
      and after.results.get(child) == some(place.school)
      and before.ranking_of(child).has(place.school)
  })
    and after.results.all_changes(before.results, (child, _, school) => {
      after.places.get(child)?.school == school
    })
}

fn moves_are_earned(before: State, after: State) -> Bool {
  if not before.is_matched() { return true }
  after.places.all_changes(before.places, (child, _, now) => {
    place = now else return true
    is_earned(before, after, child, place) or may_come_back(before, child, place)
  })
}

fn is_earned(before: State, after: State, child: Str, place: Place) -> Bool {
  Place { school, means } = place
  match means {
    :by_match => false
    :by_appeal => is_upheld_now(before, after, child, school)

    // Extra seats are for appeals, so they don't count here.
    :by_waiting_list =>
      before.is_waiting(child, school) and after.placed_at(school) <= before.capacity_of(school)
  }
}

// Whether a child has no place, and this is the one that they last gave up.
fn may_come_back(state: State, child: Str, place: Place) -> Bool {
  state.given_up.get(child) == some(place) and not state.places.has(child)
}

// Whether this change upholds an open appeal by that child for that school.
fn is_upheld_now(before: State, after: State, child: Str, school: Str) -> Bool {
  before.appeals.all_with_key(it => it.child, child).to_list().any(((id, appeal)) => {
    appeal.status is :open and appeal.school == school and after.appeals.get(id)?.status == :upheld
  })
}

fn officers_place(before: State, after: State, tx: Tx) -> Bool {
  is_by_officer(tx) or after.places.all_changes(before.places, (child, _, now) => {
    place = now else return true
    may_come_back(before, child, place)
  })
}

// A child can also win the same place again by a new appeal, which an officer decides.
fn families_undo(before: State, after: State, tx: Tx) -> Bool {
  if not before.is_matched() { return true }
  after.places.all_changes(before.places, (child, _, now) => {
    place = now else return true
    not may_come_back(before, child, place)
      or is_by_family(before, tx, child)
      or is_earned(before, after, child, place)
  })
}

fn waiting_lists_lead_up(before: State, after: State) -> Bool {
  after.places.all_changes(before.places, (child, was, now) => {
    place = now else return true
    place.means is not :by_waiting_list
      or before.choices_above(child, was?.school).has(place.school)
  })
}

// Winning the same place again by a new appeal isn't an undoing.
fn undoing_keeps_only_higher_waits(before: State, after: State) -> Bool {
  after.places.all_changes(before.places, (child, _, now) => {
    place = now else return true
    if not may_come_back(before, child, place) { return true }
    if is_upheld_now(before, after, child, place.school) { return true }
    choices = after.choices_of(child)
    higher = choices[..choices.find(place.school) else 0]
    after.waits_of(child).all(school => higher.has(school))
  })
}

// Without this, an officer could reach the second child on a list by first striking off the first.
fn waiting_lists_are_kept(before: State, after: State, tx: Tx) -> Bool {
  after.done_waiting.all_changes(before.done_waiting, ((child, school), _, now) => {
    if now is none { return false }
    if is_by_family(before, tx, child) { return true }
    if wins_and_leaves_now(before, after, child) { return true }

    // This only writes down the end of a wait that was over already.
    if before.choices_of(child).has(school) and not before.is_waiting(child, school) { return true }
    place = after.places.get(child) else return false
    before.places.get(child) != some(place)
      and not before.choices_above(child, place.school).has(school)
  })
}

// Whether this change upholds an open appeal in which that child's family asked to stop waiting.
fn wins_and_leaves_now(before: State, after: State, child: Str) -> Bool {
  before.appeals.all_with_key(it => it.child, child).to_list().any(((id, appeal)) => {
    appeal.status is :open
      and appeal.leave_waiting_lists
      and after.appeals.get(id)?.status == :upheld
  })
}

// This goes by the appeal as it was made, so a route can't get round it by dropping the field.
fn waits_end_as_asked(before: State, after: State) -> Bool {
  after.appeals.all_changes(before.appeals, (_, was, now) => {
    made = was else return true
    if not made.leave_waiting_lists or now?.status != :upheld { return true }
    after.choices_of(made.child).all(school => not after.is_waiting(made.child, school))
  })
}

fn late_choices_are_added(before: State, after: State) -> Bool {
  after.late_choices.all_changes(before.late_choices, (child, _, _) => {
    (earlier, late) = (before.late_choices_of(child), after.late_choices_of(child))
    before.is_matched()
      and not before.places.has(child)
      and not before.has_left_waiting_lists(child)
      and late.first_items(earlier.size) == earlier
  })
}

fn clearings_are_final(before: State, after: State) -> Bool {
  after.clearings.all_old_rows(before.clearings, _ => false)
    and after.clearing_moves.all_old_rows(before.clearing_moves, _ => false)
}

fn clearings_are_recorded(before: State, after: State, tx: Tx) -> Bool {
  after.clearings.all_changes(before.clearings, (id, was, now) => {
    made = Clearing { by: tx.user_id, at: tx.now, moved: after.clearing_moves.count_under(id) }
    was is none
      and now == some(made)
      and is_by_officer(tx)
      and after.places.all_changes(before.places, (child, _, _) => {
        after.clearing_moves.has((id, child))
      })
  })
    and after.clearing_moves.all_changes(before.clearing_moves, ((id, child), _, now) => {
      Move { from, to } = now else return false
      after.clearings.has(id)
        and not before.clearings.has(id)
        and from == before.places.get(child)?.school
        and some(to) == after.places.get(child)?.school
        and from != some(to)
    })
}

// This asks about `after`, so that it covers the match's own change too.
fn facts_are_settled(before: State, after: State) -> Bool {
  if not after.is_matched() { return true }
  (before.is_matched() or not before.has_pending_claims())
    and is_unchanged(before.claims, after.claims)
    and after.families.all_changes(before.families, (family, was, now) => {
      was is none or was?.home == now?.home or not before.has_applied(family)
    })
}

fn match_is_final(before: State, after: State, tx: Tx) -> Bool {
  if before.is_matched() {
    return after.round == before.round and is_unchanged(before.results, after.results)
  }

  not after.is_matched() or before.is_closed(tx.now)
}

// Without this, an officer could move a child by first making up an appeal for them.
fn appeals_are_heard(before: State, after: State, tx: Tx) -> Bool {
  after.appeals.all_changes(before.appeals, (_, was, now) => {
    appeal = now else return false
    if was is none {
      return appeal.status is :open and is_by_family(before, tx, appeal.child)
    }

    if was != some(Appeal { ..appeal, status: :open, ruling: none }) { return false }

    place = after.places.get(appeal.child)
    match appeal.status {
      :open => true
      :upheld => is_signed(appeal.ruling, tx) and place?.school == some(appeal.school)
      :dismissed => is_signed(appeal.ruling, tx)
      :withdrawn => is_by_family(before, tx, appeal.child)
      :lapsed => is_overtaken(before, after, appeal)
    }
  })
}

// Whether this change gives an appeal's child a school that their family ranked no lower.
fn is_overtaken(before: State, after: State, appeal: Appeal) -> Bool {
  place = after.places.get(appeal.child) else return false
  is_given = before.places.get(appeal.child) != some(place)
    or is_upheld_now(before, after, appeal.child, place.school)
  is_given and not before.choices_above(appeal.child, place.school).has(appeal.school)
}
