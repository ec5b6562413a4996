// The rules that every change has to pass, whichever route made it. The routes refuse with their
// own errors first, so a change that breaks one of these is a bug, and nothing of it is saved.
// Each subject has a file in rules/, and the tests that break its rules are beside it.
//
// A rule is written in one of three ways:
// - A `keeps_rule` is checked on every change, and the `proved require` below it has every route
//   prove it too. Use that wherever the proof goes through.
// - A `guard_rule` is only checked. Most are about who is calling, and a proof doesn't know a
//   caller's role. Each of the others has a comment on what's proved in its place.
// - A line under `if not tx.skips_proof` is only proved, since it's about rows that the change
//   didn't touch. The `if` lets the tests break rules on purpose.
//
// If a change breaks several rules, the log and the tests are told of the first.
part of state

pub State is saved_state.Stored {
  fn rules(before: State, after: State, edit tx: Tx) {
    // A new table won't compile until it's listed here.
    State {
      round: _,
      deadlines: _,
      accounts: _,
      schools: _,
      families: _,
      children: _,
      rankings: _,
      claims: _,
      late_choices: _,
      results: _,
      places: _,
      extra_seats: _,
      appeals: _,
      done_waiting: _,
      withdrawn: _,
      given_up: _,
      clearings: _,
      clearing_moves: _,
    } = after

    enrollment_rules(before, after, edit tx)
    round_rules(before, after, edit tx)
    claim_rules(before, after, edit tx)
    match_rules(before, after, edit tx)
    seat_rules(before, after, edit tx)
    waiting_list_rules(before, after, edit tx)
    place_rules(before, after, edit tx)
    withdrawal_rules(before, after, edit tx)
    appeal_rules(before, after, edit tx)
    clearing_rules(before, after, edit tx)

    if not tx.skips_proof {
      proved require if before.is_valid() { after.is_valid() }
    }
  }

  // A token that was replaced while its request was running can't save anything.
  fn check_caller(self, user: saved_state.AppUser, _now: Moment) {
    hash = user.key_hash else return
    if @accounts.get(user.id)?.token_hash != some(hash) {
      fail error.new(401, code: "token_replaced")
    }
  }
}

// What's true of the rows that a change doesn't read, in a data folder that began empty.
spec fn State.is_valid(self) -> Bool { @is_matched() or @has_given_nothing_out() }

pub spec fn State.has_given_nothing_out(self) -> Bool {
  every id: Text {
    @places.row(id) is none and @results.row(id) is none and @appeals.row(id) is none
  }
}

pub proof fn new_state_is_valid() {
  claim State {}.is_valid()
  claim fairness.no_late_chooser_is_ahead(State {})
}

// Whether this change adds, edits and removes no row of a table.
inline fn is_unchanged<K: store.SavedKey, V: Copy + Owned + Equal, In: store.Place<V>, By: store.Indexes<K, V>>(
  before: store.Table<K, V, In, By>,
  after: store.Table<K, V, In, By>,
) -> Bool {
  after.all_changes(before, (_, _, _) => false)
}

fn is_by_officer(tx: Tx) -> Bool { tx.role == Role.officer.number }

// Whether a ruling has the name of the officer who is making this change.
fn is_signed(ruling: Ruling?, tx: Tx) -> Bool {
  is_by_officer(tx) and ruling?.by == some(tx.user_id)
}

// The operator names the officers, so one could have the same name as a family's id.
fn is_by_family(state: State, tx: Tx, child: Str) -> Bool {
  tx.role == Role.family.number and state.children.get(child)?.family == some(tx.user_id)
}
