// Making and deciding claims to priority.
part of steps

// That's enough for every ground at every school of the longest ranking.
const max_claims_per_child = 120

// Returns the claim's id.
pub fn add_claim(edit state: State, edit tx: Tx, row: PriorityClaim) -> Text {
  refuse.if_closed(state, tx.now)
  refuse.unless_published(state, row.school)
  id = tx.new_id()
  refuse_copy(state, id, row)
  if state.claims.count_by(it => it.child, row.child) >= max_claims_per_child {
    fail error.conflict("A child can have {max_claims_per_child} claims at most.", code: "too_many")
  }

  state.claims.insert(id, row)
  id
}

pub type ClaimVerdict = ClaimStatus where it is not :pending, "must be verified or rejected"

// An officer can correct a decision until the match has used it.
pub fn decide_claim(
  edit state: State,
  id: Str,
  status: ClaimVerdict,
  ruling: Ruling,
) -> PriorityClaim {
  row = error.found(state.claims.get(id))
  refuse.if_matched(state)
  if row.status is :rejected and status is :verified { refuse_copy(state, id, row) }
  decided = PriorityClaim { ..row, status, ruling }
  state.claims.put(id, decided)
  decided
}

fn refuse_copy(state: State, id: Str, row: PriorityClaim) {
  if state.has_standing_copy(id, row) {
    fail error.conflict("The same claim is pending, or has been verified.", code: "already_claimed")
  }
}
