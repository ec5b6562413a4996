// The rules on claims to priority. Once there's a match, matching.stet's hold them still.
part of state

fn claim_rules(before: State, after: State, edit tx: Tx) {
  made_in_time = tx.keeps_rule(
    "after the deadline, a claim can only be decided",
    claims_are_in_time(before, after, tx),
  )
  proved require made_in_time

  stands_alone =
    tx.keeps_rule("a claim doesn't come to stand beside a copy", claims_stand_alone(before, after))
  proved require stands_alone

  tx.guard_rule(
    "a family makes a claim, and an officer decides it",
    claims_are_checked(before, after, tx),
  )
}

fn claims_are_in_time(before: State, after: State, tx: Tx) -> Bool {
  if not before.is_closed(tx.now) { return true }
  after.claims.all_changes(before.claims, (_, was, now) => {
    was is some(made) and now is some(decided) and is_same_claim(made, decided)
  })
}

// Whether two rows differ in nothing but an officer's decision.
fn is_same_claim(a: PriorityClaim, b: PriorityClaim) -> Bool {
  a.child == b.child and a.school == b.school and a.ground == b.ground and a.evidence == b.evidence
}

// Older data may have copies that stand already, and those can still be decided.
fn claims_stand_alone(before: State, after: State) -> Bool {
  after.claims.all_changes(before.claims, (id, was, now) => {
    row = now else return true
    stood = was is some(made) and made.stands() and is_same_claim(made, row)
    stood or not row.stands() or not after.has_standing_copy(id, row)
  })
}

fn claims_are_checked(before: State, after: State, tx: Tx) -> Bool {
  after.claims.all_changes(before.claims, (_, was, now) => {
    if was is some(made) and now is some(decided) and decided.status is not :pending {
      return is_same_claim(made, decided) and is_signed(decided.ruling, tx)
    }

    if was is some(earlier) and not is_by_family(before, tx, earlier.child) { return false }
    made = now else return true
    made.status is :pending and is_by_family(before, tx, made.child)
  })
}
