// The rules on the lottery and the deadline, and on the rankings and policies that it fixes.
part of state

fn round_rules(before: State, after: State, edit tx: Tx) {
  drawn_once = tx.keeps_rule("the lottery is drawn once", seed_is_kept(before, after))
  proved require drawn_once

  stays_on_record = tx.keeps_rule(
    "each deadline stays on the record, as it was set",
    deadlines_are_recorded(before, after, tx),
  )
  proved require stays_on_record

  fixed_once_closed = tx.keeps_rule(
    "rankings and policies are fixed at the deadline",
    rankings_and_policies_are_in_time(before, after, tx),
  )
  proved require fixed_once_closed

  tx.guard_rule("only a child's family ranks for them", families_rank(before, after, tx))
  tx.guard_rule("only a school sets its policy", schools_publish(before, after, tx))
}

fn seed_is_kept(before: State, after: State) -> Bool {
  before.round is none or after.round?.lottery_seed == before.round?.lottery_seed
}

fn deadlines_are_recorded(before: State, after: State, tx: Tx) -> Bool {
  is_left_off = after.round?.deadline != before.round?.deadline
    and is_unchanged(before.deadlines, after.deadlines)
  not is_left_off and after.deadlines.all_changes(before.deadlines, (_, was, now) => {
    row = now else return false
    was is none
      and after.round?.deadline == some(row.deadline)
      and row.by == tx.user_id
      and row.at == tx.now
      and row.reopened == before.is_closed(tx.now)
  })
}

fn rankings_and_policies_are_in_time(before: State, after: State, tx: Tx) -> Bool {
  if not before.is_closed(tx.now) { return true }
  is_unchanged(before.rankings, after.rankings)
    and after.schools.all_changes(before.schools, (_, was, now) => was?.policy == now?.policy)
}

fn families_rank(before: State, after: State, tx: Tx) -> Bool {
  after.rankings.all_changes(before.rankings, (child, _, _) => is_by_family(before, tx, child))
    and after.late_choices.all_changes(before.late_choices, (child, _, _) => {
      is_by_family(before, tx, child)
    })
}

fn schools_publish(before: State, after: State, tx: Tx) -> Bool {
  after.schools.all_changes(before.schools, (school, was, now) => {
    was?.policy == now?.policy or (tx.role == Role.school.number and tx.user_id == school)
  })
}
