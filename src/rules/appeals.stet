// The rules on making and deciding an appeal.
part of state

fn appeal_rules(before: State, after: State, edit tx: Tx) {
  stays_won = tx.keeps_rule(
    "an appeal that has been won stays as it is",
    after.appeals.all_old_rows(before.appeals, appeal => appeal.status is not :upheld),
  )
  proved require stays_won

  tx.guard_rule(
    "a family makes an appeal, and an officer decides it once",
    appeals_are_heard(before, after, tx),
  )
}

// Without this, an officer could move a child by first making up an appeal for them.
fn appeals_are_heard(before: State, after: State, tx: Tx) -> Bool {
  after.appeals.all_changes(before.appeals, (_, was, now) => {
    appeal = now else return false
    if was is none {
      return appeal.status is :open and is_by_family(before, tx, appeal.child)
    }

    if was != some(Appeal { ..appeal, status: :open, ruling: none }) { return false }

    place = after.places.get(appeal.child)
    match appeal.status {
      :open => true
      :upheld => is_signed(appeal.ruling, tx) and place?.school == some(appeal.school)
      :dismissed => is_signed(appeal.ruling, tx)
      :withdrawn => is_by_family(before, tx, appeal.child)
      :lapsed => is_overtaken(before, after, appeal)
    }
  })
}

// Whether this change gives an appeal's child a school that their family ranked no lower.
fn is_overtaken(before: State, after: State, appeal: Appeal) -> Bool {
  place = after.places.get(appeal.child) else return false
  is_given = before.places.get(appeal.child) != some(place)
    or is_upheld_now(before, after, appeal.child, place.school)
  is_given and not before.choices_above(appeal.child, place.school).has(appeal.school)
}

// Whether this change upholds an open appeal by that child for that school.
fn is_upheld_now(before: State, after: State, child: Str, school: Str) -> Bool {
  before.appeals.all_with_key(it => it.child, child).to_list().any(((id, appeal)) => {
    appeal.status is :open and appeal.school == school and after.appeals.get(id)?.status == :upheld
  })
}
