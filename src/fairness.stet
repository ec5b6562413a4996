// What it means to treat children fairly, in terms of the stored rows alone. None of this runs.
// `State.rules` has every route prove it, so it mustn't call the code that it judges.
import ./lottery
import ./priority { Criterion, Ground, Point, Standing }
import ./state { Place, Policy, SchoolList, State }

// A spec function's Text may be longer than any that code could hold, and so than any key.
pub type Id = Text where it.size <= Size.max_items()

// Rule 2. The applications are read from `before` the match, and the places from `after` it.
pub spec fn is_fair_match(before: State, after: State) -> Bool {
  // Each child's place is their result, and is at a school that they ranked.
  (every child: Text { school_of(after, child) == after.results.row(child) })
    and (every child: Text {
      if school_of(after, child) is some(school) { prefers(before, child, school, none) }
    })
    // No school is overfilled.
    and (every school: Text { intake(after, school) <= capacity(before, school) })
    // A school that a child would rather have is full, and they outrank none of its children.
    and every child: Text {
      every wanted: Text {
        if prefers(before, child, wanted, school_of(after, child)) {
          intake(after, wanted) == capacity(before, wanted) and every other: Text {
            school_of(after, other) != some(wanted) or not outranks(before, wanted, child, other)
          }
        }
      }
    }
}

pub spec fn school_of(state: State, child: Id) -> Text? { state.places.row(child)?.school }

pub spec fn intake(state: State, school: Id) -> Int {
  state.places.sum(place => if place.school == school { 1 } else { 0 })
}

// The same count, in a form that a loop over the rows can be proved to find.
pub spec fn roll(state: State, school: Id) -> Int {
  state.places.entries().count(((_, place)) => place.school == school)
}

pub spec fn capacity(state: State, school: Id) -> Int {
  if state.schools.row(school)?.policy is some(policy) { policy.capacity } else { 0 }
}

// Rule 4. A change that gives one child a place leaves no child without theirs.
pub spec fn displaces_nobody(before: State, after: State) -> Bool {
  every child: Text {
    if after.places.row(child) is some(place) and before.places.row(child) != some(place) {
      every other: Text {
        if before.places.row(other) is not none { after.places.row(other) is not none }
      }
    }
  }
}

// Rules 9 and 10. If a child is admitted from a waiting list, anyone who stood ahead of them on it
// gets that school too, or one that they'd rather have.
pub spec fn admits_in_order(before: State, after: State) -> Bool {
  every child: Text {
    if admitted_to(before, after, child) is some(school) {
      every other: Text {
        if is_waiting(before, other, school) and stands_ahead(before, school, other, child) {
          not would_rather(before, other, school, school_of(after, other))
        }
      }
    }
  }
}

// Rule 9, from the side of a family that ranked on time: while it's waiting, its school's list
// gives no seat to a child who didn't.
pub spec fn late_choosers_wait_their_turn(before: State, after: State) -> Bool {
  every child: Text {
    if admitted_to(before, after, child) is some(school) and not is_ranked(before, child, school) {
      every mine: Text {
        not (is_ranked(before, mine, school) and is_waiting(after, mine, school))
      }
    }
  }
}

// Rule 9 again, since undoing a withdrawal doesn't queue. If a late chooser has a place from a
// waiting list, or could get one back, then nobody who ranked that school is waiting for it.
pub spec fn no_late_chooser_is_ahead(state: State) -> Bool {
  every child: Text {
    passes_nobody(state, child, state.places.row(child))
      and passes_nobody(state, child, state.given_up.row(child))
  }
}

spec fn passes_nobody(state: State, child: Id, held: Place?) -> Bool {
  place = held else return true
  if place.means is not :by_waiting_list { return true }
  if state.round?.matched is none { return false }
  is_ranked(state, child, place.school) or every mine: Text {
    not (is_ranked(state, mine, place.school) and is_waiting(state, mine, place.school))
  }
}

// Rule 10. After a clearing, no school that anyone is waiting for has a vacancy.
pub spec fn nobody_waits_for_a_vacancy(state: State) -> Bool {
  every child: Text {
    every school: Text {
      if is_waiting(state, child, school) { roll(state, school) >= capacity(state, school) }
    }
  }
}

// Rule 4. A waiting list moves a child only to a school that their family would rather have.
pub spec fn admissions_lead_up(before: State, after: State) -> Bool {
  every child: Text {
    if admitted_to(before, after, child) is some(school) {
      would_rather(before, child, school, school_of(before, child))
    }
  }
}

// The school whose waiting list gives a child a new place in this change, if any does.
pub spec fn admitted_to(before: State, after: State, child: Id) -> Text? {
  place = try after.places.row(child)
  if place.means is not :by_waiting_list or before.places.row(child) == some(place) { return none }
  if is_restored(before, after, child) and not is_waiting(before, child, place.school) {
    return none
  }

  place.school
}

// Whether a child had no place, and now has the one that they last gave up.
pub spec fn is_restored(before: State, after: State, child: Id) -> Bool {
  before.places.row(child) is none
    and after.places.row(child) is some(place)
    and before.given_up.row(child) == some(place)
}

// Rule 11. Their family listed the child's school, and listed higher each one that they wait for.
pub spec fn waits_only_for_higher_choices(state: State, child: Id) -> Bool {
  chosen = choices(state, child)
  every wanted: Text {
    if is_waiting(state, child, wanted) {
      any at, school in chosen {
        some(school) == school_of(state, child) and chosen[..at].has(wanted)
      }
    }
  }
}

// Whether the match goes by this family's home, which it does if any of its children ranks a
// school.
pub spec fn has_applied(state: State, family: Id) -> Bool {
  any child: Text {
    state.children.row(child)?.family == some(family)
      and state.rankings.row(child) is some(ranking)
      and not ranking.schools.is_empty()
  }
}

// Rule 5, from the side of a child who ranked a school. It's for a change that ends matched.
pub spec fn keeps_applicants_homes(before: State, after: State) -> Bool {
  every child: Text {
    every school: Text {
      if is_ranked(before, child, school) and home_of(before, child) is some(home) {
        home_of(after, child) == some(home)
      }
    }
  }
}

// Rule 5. A change that corrects a home leaves every place as it was.
pub spec fn corrections_move_nobody(before: State, after: State) -> Bool {
  every family: Text {
    if before.families.row(family) is some(was) and after.families.row(family)?.home != was.home {
      every child: Text { after.places.row(child) == before.places.row(child) }
    }
  }
}

// Rule 8. A child gets on a waiting list only by a late choice of a school that's new to them, and
// never once they've won an appeal that said to leave the lists.
pub spec fn only_late_choices_start_waits(before: State, after: State) -> Bool {
  every child: Text {
    every school: Text {
      if is_waiting(after, child, school) and not is_waiting(before, child, school) {
        not choices(before, child).has(school)
          and school_of(before, child) is none
          and not has_left_waiting_lists(before, child)
      }
    }
  }
}

pub spec fn nobody_starts_waiting(before: State, after: State) -> Bool {
  every child: Text {
    every school: Text {
      if is_waiting(after, child, school) { is_waiting(before, child, school) }
    }
  }
}

pub spec fn has_left_waiting_lists(state: State, child: Id) -> Bool {
  any id: Text {
    state.appeals.row(id) is some(appeal)
      and appeal.child == child
      and appeal.status is :upheld
      and appeal.leave_waiting_lists
  }
}

pub spec fn is_waiting(state: State, child: Id, school: Id) -> Bool {
  state.round?.matched is not none
    and would_rather(state, child, school, school_of(state, child))
    // They ranked it above their result, or chose it late. A place by the match is that result.
    and (state.places.row(child)?.means == :by_match
      or prefers(state, child, school, state.results.row(child))
      or not is_ranked(state, child, school))
    and state.done_waiting.row((child, school)) is none
}

pub spec fn are_waits_of(state: State, child: Id, waits: [Text]) -> Bool {
  (every school: Text { waits.has(school) == is_waiting(state, child, school) })
    and are_best_first(state, child, waits)
}

// Each school comes after all those that the child is waiting for and would rather have.
pub spec fn are_best_first(state: State, child: Id, waits: [Text]) -> Bool {
  every at, school in waits {
    every better: Text {
      if is_waiting(state, child, better) and would_rather(state, child, better, school) {
        waits[..at].has(better)
      }
    }
  }
}

// The order of a waiting list. Those who ranked the school on time come before those who didn't.
pub spec fn stands_ahead(state: State, school: Id, a: Id, b: Id) -> Bool {
  if is_ranked(state, a, school) == is_ranked(state, b, school) {
    outranks(state, school, a, b)
  } else {
    is_ranked(state, a, school)
  }
}

pub spec fn is_ranked(state: State, child: Id, school: Id) -> Bool {
  state.rankings.row(child) is some(ranking) and ranking.schools.has(school)
}

// A child's ranking, and then their late choices.
pub spec fn choices(state: State, child: Id) -> [Text] {
  schools_in(state.rankings.row(child)) + schools_in(state.late_choices.row(child))
}

spec fn schools_in(row: SchoolList?) -> [Text] {
  if row is some(list) { list.schools[..] } else { [] }
}

// Like `prefers`, but with the late choices too.
pub spec fn would_rather(state: State, child: Id, wanted: Id, got: Text?) -> Bool {
  chosen = choices(state, child)
  any at, school in chosen {
    school == wanted and every above in 0..=at { got != some(chosen[above]) }
  }
}

// Whether a child's family ranked `wanted` above the school that they got, if they got one.
pub spec fn prefers(state: State, child: Id, wanted: Id, got: Text?) -> Bool {
  ranking = state.rankings.row(child) else return false
  any at, school in ranking.schools {
    school == wanted and every above in 0..=at { got != some(ranking.schools[above]) }
  }
}

// Whether child `a` has priority over child `b` at a school: by its rules, and then by the lottery.
pub spec fn outranks(state: State, school: Id, a: Id, b: Id) -> Bool {
  policy = state.schools.row(school)?.policy else return false
  of_a = standing(state, a, school, policy.site)
  of_b = standing(state, b, school, policy.site)
  priority.comes_first(policy.priorities, of_a, of_b)
    or (priority.ties(policy.priorities, of_a, of_b) and wins_lottery(state, a, b))
}

pub spec fn standing(state: State, child: Id, school: Id, site: Point) -> Standing {
  home = home_of(state, child) else site  // The code panics at a child who has no home.
  (east, north) = (home.east - site.east, home.north - site.north)
  Standing {
    grounds: Criterion.all.filter(
      ground => ground is not :distance and is_verified(state, child, school, ground)
    ),
    squared_distance: east * east + north * north,
  }
}

pub spec fn home_of(state: State, child: Id) -> Point? {
  enrolled = try state.children.row(child)
  state.families.row(enrolled.family)?.home
}

pub spec fn is_verified(state: State, child: Id, school: Id, ground: Ground) -> Bool {
  any (_, row) in state.claims.entries() {
    row.child == child and row.school == school and row.ground == ground and row.status is :verified
  }
}

pub spec fn wins_lottery(state: State, a: Id, b: Id) -> Bool {
  seed = state.round?.lottery_seed else return false
  lottery.ticket(seed, a) < lottery.ticket(seed, b)
}
