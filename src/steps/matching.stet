// Running the match.
part of steps

pub fn run_match(edit state: State, tx: Tx) {
  claim if succeeds and (old state).has_given_nothing_out() {
    fairness.is_fair_match(old state, state)
  }

  refuse.if_matched(state)
  if not state.is_closed(tx.now) {
    fail error.conflict("The deadline hasn't passed.", code: "still_open")
  }

  // Otherwise a child could lose their priority just because nobody had looked at their claim.
  if state.has_pending_claims() {
    fail error.conflict("Some priority claims haven't been decided.", code: "claims_pending")
  }

  save_places(edit state, match_plan.work_out(state))

  edit closed = state.round else panic("a closed round has a deadline")
  closed.matched = Stamp { by: tx.user_id, at: tx.now }
}

fn save_places(edit state: State, placed: [(Text, Text)]) {
  claim every (child, school) in placed { fairness.school_of(state, child) == some(school) }
  claim if (old state).has_given_nothing_out() {
    every child: Text { fairness.school_of(state, child) == state.results.row(child) }
  }

  claim if (old state).has_given_nothing_out() {
    every child: Text {
      if fairness.school_of(state, child) is some(school) { placed.has((child, school)) }
    }
  }

  claim if (old state).has_given_nothing_out() {
    every school: Text {
      fairness.intake(state, school) == numbering.count_at(placed, school)
    }
  }

  for at, (child, school) in placed {
    invariant every each: Text {
      fairness.intake(state, each)
        == fairness.intake(old state, each) + numbering.count_at(placed[..at], each)
    }

    state.results.insert(child, school)
    state.places.insert(child, Place { school, means: :by_match })
  }
}
