// The rules that every change has to pass, whichever route made it. The routes refuse with their
// own errors first, so a change that breaks one of these is a bug, and nothing of it is saved.
//
// A rule is written in one of three ways:
// - A `keeps_rule` is checked on every change, and the `proved require` below it has every route
//   prove it too. Use that wherever the proof goes through.
// - A `guard_rule` is only checked. Most are about who is calling, and a proof doesn't know a
//   caller's role. Each of the others has a comment on what's proved in its place.
// - A line under `if not tx.skips_proof` is only proved, since it's about rows that the change
//   didn't touch. The `if` lets the tests break rules on purpose.
//
// If a change breaks several rules, the log and the tests are told of the first.
part of state

pub State is saved_state.Stored {
  fn rules(before: State, after: State, edit tx: Tx) {
    // A new table won't compile until it's listed here.
    State {
      round: _,
      deadlines: _,
      accounts: _,
      schools: _,
      families: _,
      children: _,
      rankings: _,
      claims: _,
      late_choices: _,
      results: _,
      places: _,
      extra_seats: _,
      appeals: _,
      done_waiting: _,
      withdrawn: _,
      given_up: _,
      clearings: _,
      clearing_moves: _,
    } = after

    enrollment_rules(before, after, edit tx)
    round_rules(before, after, edit tx)
    claim_rules(before, after, edit tx)
    match_rules(before, after, edit tx)
    seat_rules(before, after, edit tx)
    waiting_list_rules(before, after, edit tx)
    place_rules(before, after, edit tx)
    withdrawal_rules(before, after, edit tx)
    appeal_rules(before, after, edit tx)
    clearing_rules(before, after, edit tx)

    if not tx.skips_proof {
      proved require if before.is_valid() { after.is_valid() }
    }
  }

  // A token that was replaced while its request was running can't save anything.
  fn check_caller(self, user: saved_state.AppUser, _now: Moment) {
    hash = user.key_hash else return
    if @accounts.get(user.id)?.token_hash != some(hash) {
      fail error.new(401, code: "token_replaced")
    }
  }
}

fn place_rules(before: State, after: State, edit tx: Tx) {
  earned = tx.keeps_rule(
    "a move takes an upheld appeal, a vacancy that was waited for, or a place that was given up",
    moves_are_earned(before, after),
  )
  proved require earned

  tx.guard_rule("only an officer gives a child a new place", officers_place(before, after, tx))
  tx.guard_rule("only their family takes a child's place away", places_are_kept(before, after, tx))

  if not tx.skips_proof {
    proved require if before.is_matched() { fairness.displaces_nobody(before, after) }
  }
}

fn withdrawal_rules(before: State, after: State, edit tx: Tx) {
  remembered = tx.keeps_rule(
    "the place that was last given up is remembered",
    given_up_places_are_remembered(before, after),
  )
  proved require remembered

  // It's proved only of the step `undo_withdrawal`, and not of every route.
  tx.guard_rule(
    "an undoing leaves a child waiting only for higher choices",
    undoing_keeps_only_higher_waits(before, after),
  )

  tx.guard_rule(
    "only their family withdraws a child, or brings them back",
    families_withdraw(before, after, tx),
  )

  tx.guard_rule("only their family undoes a child's withdrawal", families_undo(before, after, tx))
}

fn appeal_rules(before: State, after: State, edit tx: Tx) {
  stays_won = tx.keeps_rule(
    "an appeal that has been won stays as it is",
    after.appeals.all_old_rows(before.appeals, appeal => appeal.status is not :upheld),
  )
  proved require stays_won

  tx.guard_rule(
    "a family makes an appeal, and an officer decides it once",
    appeals_are_heard(before, after, tx),
  )
}

fn clearing_rules(before: State, after: State, edit tx: Tx) {
  never_changes = tx.keeps_rule(
    "a clearing and the moves that it made never change",
    clearings_are_final(before, after),
  )
  proved require never_changes

  tx.guard_rule(
    "an officer's clearing goes on the record, with the moves that it made",
    clearings_are_recorded(before, after, tx),
  )
}

// What's true of the rows that a change doesn't read, in a data folder that began empty.
spec fn State.is_valid(self) -> Bool { @is_matched() or @has_given_nothing_out() }

pub spec fn State.has_given_nothing_out(self) -> Bool {
  every id: Text {
    @places.row(id) is none and @results.row(id) is none and @appeals.row(id) is none
  }
}

pub proof fn new_state_is_valid() {
  claim State {}.is_valid()
  claim fairness.no_late_chooser_is_ahead(State {})
}

// Whether this change adds, edits and removes no row of a table.
inline fn is_unchanged<K: store.SavedKey, V: Copy + Owned + Equal, In: store.Place<V>, By: store.Indexes<K, V>>(
  before: store.Table<K, V, In, By>,
  after: store.Table<K, V, In, By>,
) -> Bool {
  after.all_changes(before, (_, _, _) => false)
}

fn is_by_officer(tx: Tx) -> Bool { tx.role == Role.officer.number }

// Whether a ruling has the name of the officer who is making this change.
fn is_signed(ruling: Ruling?, tx: Tx) -> Bool {
  is_by_officer(tx) and ruling?.by == some(tx.user_id)
}

// The operator names the officers, so one could have the same name as a family's id.
fn is_by_family(state: State, tx: Tx, child: Str) -> Bool {
  tx.role == Role.family.number and state.children.get(child)?.family == some(tx.user_id)
}

fn places_are_kept(before: State, after: State, tx: Tx) -> Bool {
  after.places.all_changes(before.places, (child, _, place) => {
    place is not none or is_by_family(before, tx, child)
  })
}

fn families_withdraw(before: State, after: State, tx: Tx) -> Bool {
  after.withdrawn.all_changes(before.withdrawn, (child, _, _) => is_by_family(before, tx, child))
}

fn given_up_places_are_remembered(before: State, after: State) -> Bool {
  after.places.all_changes(before.places, (child, was, now) => {
    now is not none or after.given_up.get(child) == was
  })
    and after.given_up.all_changes(before.given_up, (child, _, now) => {
      now is not none and now == before.places.get(child) and not after.places.has(child)
    })
}

fn moves_are_earned(before: State, after: State) -> Bool {
  if not before.is_matched() { return true }
  after.places.all_changes(before.places, (child, _, now) => {
    place = now else return true
    is_earned(before, after, child, place) or may_come_back(before, child, place)
  })
}

fn is_earned(before: State, after: State, child: Str, place: Place) -> Bool {
  Place { school, means } = place
  match means {
    :by_match => false
    :by_appeal => is_upheld_now(before, after, child, school)

    // Extra seats are for appeals, so they don't count here.
    :by_waiting_list =>
      before.is_waiting(child, school) and after.placed_at(school) <= before.capacity_of(school)
  }
}

// Whether a child has no place, and this is the one that they last gave up.
fn may_come_back(state: State, child: Str, place: Place) -> Bool {
  state.given_up.get(child) == some(place) and not state.places.has(child)
}

// Whether this change upholds an open appeal by that child for that school.
fn is_upheld_now(before: State, after: State, child: Str, school: Str) -> Bool {
  before.appeals.all_with_key(it => it.child, child).to_list().any(((id, appeal)) => {
    appeal.status is :open and appeal.school == school and after.appeals.get(id)?.status == :upheld
  })
}

fn officers_place(before: State, after: State, tx: Tx) -> Bool {
  is_by_officer(tx) or after.places.all_changes(before.places, (child, _, now) => {
    place = now else return true
    may_come_back(before, child, place)
  })
}

// A child can also win the same place again by a new appeal, which an officer decides.
fn families_undo(before: State, after: State, tx: Tx) -> Bool {
  if not before.is_matched() { return true }
  after.places.all_changes(before.places, (child, _, now) => {
    place = now else return true
    not may_come_back(before, child, place)
      or is_by_family(before, tx, child)
      or is_earned(before, after, child, place)
  })
}

// Winning the same place again by a new appeal isn't an undoing.
fn undoing_keeps_only_higher_waits(before: State, after: State) -> Bool {
  after.places.all_changes(before.places, (child, _, now) => {
    place = now else return true
    if not may_come_back(before, child, place) { return true }
    if is_upheld_now(before, after, child, place.school) { return true }
    choices = after.choices_of(child)
    higher = choices[..choices.find(place.school) else 0]
    after.waits_of(child).all(school => higher.has(school))
  })
}

fn clearings_are_final(before: State, after: State) -> Bool {
  after.clearings.all_old_rows(before.clearings, _ => false)
    and after.clearing_moves.all_old_rows(before.clearing_moves, _ => false)
}

fn clearings_are_recorded(before: State, after: State, tx: Tx) -> Bool {
  after.clearings.all_changes(before.clearings, (id, was, now) => {
    made = Clearing { by: tx.user_id, at: tx.now, moved: after.clearing_moves.count_under(id) }
    was is none
      and now == some(made)
      and is_by_officer(tx)
      and after.places.all_changes(before.places, (child, _, _) => {
        after.clearing_moves.has((id, child))
      })
  })
    and after.clearing_moves.all_changes(before.clearing_moves, ((id, child), _, now) => {
      Move { from, to } = now else return false
      after.clearings.has(id)
        and not before.clearings.has(id)
        and from == before.places.get(child)?.school
        and some(to) == after.places.get(child)?.school
        and from != some(to)
    })
}

// Without this, an officer could move a child by first making up an appeal for them.
fn appeals_are_heard(before: State, after: State, tx: Tx) -> Bool {
  after.appeals.all_changes(before.appeals, (_, was, now) => {
    appeal = now else return false
    if was is none {
      return appeal.status is :open and is_by_family(before, tx, appeal.child)
    }

    if was != some(Appeal { ..appeal, status: :open, ruling: none }) { return false }

    place = after.places.get(appeal.child)
    match appeal.status {
      :open => true
      :upheld => is_signed(appeal.ruling, tx) and place?.school == some(appeal.school)
      :dismissed => is_signed(appeal.ruling, tx)
      :withdrawn => is_by_family(before, tx, appeal.child)
      :lapsed => is_overtaken(before, after, appeal)
    }
  })
}

// Whether this change gives an appeal's child a school that their family ranked no lower.
fn is_overtaken(before: State, after: State, appeal: Appeal) -> Bool {
  place = after.places.get(appeal.child) else return false
  is_given = before.places.get(appeal.child) != some(place)
    or is_upheld_now(before, after, appeal.child, place.school)
  is_given and not before.choices_above(appeal.child, place.school).has(appeal.school)
}
