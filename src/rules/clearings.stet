// The rules on the record of clearings. A clearing's moves follow those of waiting_lists.stet.
part of state

fn clearing_rules(before: State, after: State, edit tx: Tx) {
  never_changes = tx.keeps_rule(
    "a clearing and the moves that it made never change",
    clearings_are_final(before, after),
  )
  proved require never_changes

  tx.guard_rule(
    "an officer's clearing goes on the record, with the moves that it made",
    clearings_are_recorded(before, after, tx),
  )
}

fn clearings_are_final(before: State, after: State) -> Bool {
  after.clearings.all_old_rows(before.clearings, _ => false)
    and after.clearing_moves.all_old_rows(before.clearing_moves, _ => false)
}

fn clearings_are_recorded(before: State, after: State, tx: Tx) -> Bool {
  after.clearings.all_changes(before.clearings, (id, was, now) => {
    made = Clearing { by: tx.user_id, at: tx.now, moved: after.clearing_moves.count_under(id) }
    was is none
      and now == some(made)
      and is_by_officer(tx)
      and after.places.all_changes(before.places, (child, _, _) => {
        after.clearing_moves.has((id, child))
      })
  })
    and after.clearing_moves.all_changes(before.clearing_moves, ((id, child), _, now) => {
      Move { from, to } = now else return false
      after.clearings.has(id)
        and not before.clearings.has(id)
        and from == before.places.get(child)?.school
        and some(to) == after.places.get(child)?.school
        and from != some(to)
    })
}
