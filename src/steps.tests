import server/saved_state
import ./sample { child_id, Few, Sample, school_id }
import ./state { Role }

type ChildNumber = Int where 0 <= it < 7

type Step =
  | appeal(ChildNumber, Few, Bool)
  | uphold_oldest
  | add_seat(Few)
  | admit(Few)
  | withdraw(ChildNumber)
  | undo(ChildNumber)
  | choose_late(ChildNumber, Few)

// Returns the one child whose place the step may have changed.
fn take_step(edit state: State, step: Step, id: Str) -> Text? {
  match step {
    :appeal(child, school, leave_waiting_lists) => {
      appeal = Appeal {
        child: child_id(child),
        school: school_id(school),
        grounds: "We've moved.",
        leave_waiting_lists,
      }

      state.appeals.insert(id, appeal)
      none
    }
    :uphold_oldest => {
      (oldest, appeal) = try state.appeals.all_with_key(it => it.status, "open").to_list().first()
      uphold(edit state, oldest, appeal, sample.ruling()) catch error.Error { status: 409, .. } {
        return none
      }

      appeal.child
    }
    :add_seat(school) => {
      state.extra_seats.insert((school_id(school), id), sample.ruling())
      none
    }
    :admit(school) => admit_next(
      edit state,
      school_id(school),
    ) catch error.Error { status: 409, .. } {
      return none
    }
    :withdraw(child) => {
      withdraw(edit state, child_id(child))
      child_id(child)
    }
    :undo(child) => {
      undo_withdrawal(edit state, child_id(child)) catch error.Error { status: 409, .. } {
        return none
      }

      child_id(child)
    }
    :choose_late(child, school) => {
      (chooser, added) = (child_id(child), [school_id(school)])
      choose_late(edit state, chooser, added) catch error.Error { status: 409, .. } {}
      none
    }
  }
}

// A sample's family has its child's id.
fn passes_the_rules(before: State, after: State, step: Step) -> Bool {
  (user, role) = match step {
    :withdraw(child) | :undo(child) | :choose_late(child, _) | :appeal(child, _, _) =>
      (child_id(child), Role.family)
    else => ("olga", Role.officer)
  }

  var tx = saved_state.fake_tx(user, Moment.epoch(), role.number)
  saved_state.run_rules(before, after, edit tx)
  tx.broken_rule is none
}

test "whatever follows the match, no school is overfilled and nobody is displaced or sent lower" (
  district: Sample,
  steps: List<Step>,
) {
  var state = district.matched(), seats = district.schools.map(school => Int(school.capacity))
  for at, step in steps {
    before = copy state
    mover = take_step(edit state, step, at.zero_pad(6))
    if step is :add_seat(school) { seats[school] += 1 }

    places = state.places.all().values()
    for school, count in seats {
      expect places.count(place => place.school == school_id(school)) <= count
    }

    for number in 0..7 {
      child = child_id(number)
      (was, now) = (before.places.get(child), state.places.get(child))
      if mover != some(child) {
        expect now == was
        continue
      }

      if step is not :admit(_) { continue }

      // A waiting list only moves a child up their family's own list.
      ranking = district.children[number].ranking.map(school_id) + before.late_choices_of(child)
      expect ranking.first_where(id => some(id) == now?.school or some(id) == was?.school)
        == now?.school
      expect now?.school != was?.school

      // Nor does it move one who has won an appeal that said to leave the lists.
      appeals = before.appeals.all_with_key(it => it.child, child).values()
      expect not appeals.any(appeal => appeal.status is :upheld and appeal.leave_waiting_lists)
    }

    expect passes_the_rules(before, state, step)
  }
}

test "at any point, undoing gives back the last place given up, just if its school has a seat" (
  district: Sample,
  steps: List<Step>,
) {
  var state = district.matched(), last_given_up = Map<ChildNumber, Place>()
  for at, step in steps {
    if step is :withdraw(number) and state.places.get(child_id(number)) is some(place) {
      last_given_up[number] = place
    }

    _ = take_step(edit state, step, at.zero_pad(6))
    for number in 0..7 { check_undoing(state, number, last_given_up.get(number)) }
  }
}

fn check_undoing(before: State, number: ChildNumber, given_up: Place?) {
  var after = copy before
  child = child_id(number)
  is_undone = take_step(edit after, :undo(number), "") is not none
  has_seat =
    given_up is some(place) and before.placed_at(place.school) < before.seats_at(place.school)
  expect is_undone == (has_seat and not before.places.has(child))
  expect after.places.get(child) == if is_undone { given_up } else { before.places.get(child) }
  waits = before.waits_of(child)
  if is_undone and given_up is some(place) {
    listed = before.ranking_of(child) + before.late_choices_of(child)
    higher = listed[..listed.find(place.school) else 0]
    expect after.waits_of(child) == waits.filter(school => higher.has(school))
  } else {
    expect after.waits_of(child) == waits
  }

  expect passes_the_rules(before, after, :undo(number))
}

test "a clearing ends where admissions do, with late choices, appeals and withdrawals before it" (
  district: Sample,
  steps: List<Step>,
  late: List<(ChildNumber, Few)>,
  first_tries: List<Few>,
) {
  var state = district.matched()
  for at, step in steps { _ = take_step(edit state, step, at.zero_pad(6)) }
  for (child, school) in late { _ = take_step(edit state, :choose_late(child, school), "") }

  var cleared = copy state
  moved = clear(edit cleared, "1")
  expect moved == cleared.clearing_moves.size()

  for school in first_tries { _ = take_step(edit state, :admit(school), "") }
  while List.filled_by(3, at => Few(at)).any(school => can_admit(state, school_id(school))) {
    for school in 0..3 { _ = take_step(edit state, :admit(school), "") }
  }

  expect cleared.places.all().to_list() == state.places.all().to_list()
  expect cleared.appeals.all().to_list() == state.appeals.all().to_list()
}

fn can_admit(state: State, school: Str) -> Bool {
  state.vacancies_at(school) > 0 and not waiting_order.waiting_list(state, school).is_empty()
}
