// The rules on families, children, schools and their tokens.
part of state

fn enrollment_rules(before: State, after: State, edit tx: Tx) {
  stays_enrolled =
    tx.keeps_rule("a child stays enrolled, in the same family", enrollments_are_kept(before, after))
  proved require stays_enrolled

  entered_once = tx.keeps_rule(
    "a child isn't entered twice in one family",
    children_are_entered_once(before, after),
  )
  proved require entered_once

  tx.guard_rule(
    "only an officer enrolls anyone, issues a token or runs the round",
    officers_administer(before, after, tx),
  )
}

fn enrollments_are_kept(before: State, after: State) -> Bool {
  after.families.all_changes(before.families, (_, _, now) => now is not none)
    and after.children.all_changes(before.children, (_, was, now) => {
      was is none or was?.family == now?.family
    })
}

// Copies in older data stay as they are.
fn children_are_entered_once(before: State, after: State) -> Bool {
  after.children.all_changes(before.children, (_, was, now) => {
    child = now else return true
    was == now or after.times_enrolled(child) == 1
  })
}

// So nothing that a family sends can be copied into a row that a school is shown.
fn officers_administer(before: State, after: State, tx: Tx) -> Bool {
  if is_by_officer(tx) {
    return before.is_matched() or not after.is_matched() or after.round?.matched?.by == tx.user_id
  }

  after.round == before.round
    and is_unchanged(before.deadlines, after.deadlines)
    and is_unchanged(before.accounts, after.accounts)
    and is_unchanged(before.families, after.families)
    and is_unchanged(before.children, after.children)
    and after.schools.all_changes(before.schools, (_, was, now) => was?.name == now?.name)
}
