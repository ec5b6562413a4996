// Why the outcomes of the offers, which are in numbers and scores, are fair to the stored children.
part of clearing_plan

// Whether `waits` are these schools, with the child's standing at each.
spec fn lists_waits(
  numbering: Numbering,
  state: State,
  child: Id,
  schools: [Text],
  waits: [Wait],
) -> Bool {
  waits.size == schools.size and every at, wait in waits {
    is_wait_of(numbering, state, child, wait) and numbering.schools[wait.school].0 == schools[at]
  }
}

spec fn is_wait_of(numbering: Numbering, state: State, child: Id, wait: Wait) -> Bool {
  (id, policy) = numbering.schools.get(wait.school) else return false
  fairness.is_waiting(state, child, id)
    and wait.is_late != fairness.is_ranked(state, child, id)
    and wait.score == score_of(state, child, id, policy)
}

// Whether one of the first `count` waits is for this school.
spec fn is_among(numbering: Numbering, school: Id, waits: [Wait], count: Int) -> Bool {
  any at, wait in waits {
    at < count and numbering.numbers.get(school) == some(wait.school)
  }
}

spec fn has_school_of(numbering: Numbering, state: State, child: Id, waiter: Waiter) -> Bool {
  if fairness.school_of(state, child) is some(id) {
    waiter.school is not none and waiter.school == numbering.numbers.get(id)
  } else {
    waiter.school is none
  }
}

spec fn has_schools_of(
  numbering: Numbering,
  state: State,
  children: [Text],
  waiters: [Waiter],
) -> Bool {
  waiters.size == children.size
    and every number, child in children { has_school_of(numbering, state, child, waiters[number]) }
}

// Whether `waiter` has a child's school, and all of their waits with the best first.
spec fn describes(numbering: Numbering, state: State, child: Id, waiter: Waiter) -> Bool {
  has_school_of(numbering, state, child, waiter)
    and (every wait in waiter.waits { is_wait_of(numbering, state, child, wait) })
    and every school: Text {
      if fairness.is_waiting(state, child, school) {
        is_among(numbering, school, waiter.waits, waiter.waits.size)
          and every at, wait in waiter.waits {
            if fairness.would_rather(state, child, school, numbering.schools[wait.school].0) {
              is_among(numbering, school, waiter.waits, at)
            }
          }
      }
    }
}

// Whether `moved` has the moves of the first `count` children, with ids for numbers.
spec fn names_moves(
  numbering: Numbering,
  children: [Text],
  waiters: [Waiter],
  outcomes: [Outcome],
  count: Int,
  moved: [(Text, Text)],
) -> Bool {
  waiters.size == children.size
    and outcomes.size == children.size
    and (every (child, school) in moved {
      any number, waiter in waiters {
        waiter.waits.get(outcomes[number].waits_left) is some(won)
          and children[number] == child
          and numbering.numbers.get(school) == some(won.school)
      }
    })
    and every number, waiter in waiters {
      if number < count and waiter.waits.get(outcomes[number].waits_left) is some(won) {
        won.school < numbering.schools.size
          and moved.has((children[number], numbering.schools[won.school].0))
      }
    }
}

// All that `work_out` works out.
data ClearingPlan {
  numbering: Numbering,
  children: List<Text>,
  waiters: List<Waiter>,
  room: List<Int>,
  outcomes: List<Outcome>,
  moved: List<(Text, Text)>,
}

spec fn ClearingPlan.is_of(self, state: State) -> Bool {
  @numbering.is_of(state)
    and names_moves(@numbering, @children, @waiters, @outcomes, @outcomes.size, @moved)
    and @room.size == @numbering.schools.size
    and (every school, (id, _) in @numbering.schools {
      room_after(state, @moved, id) == @room[school] - offers.gain(@waiters, @outcomes, school)
    })
    and (every number, child in @children { describes(@numbering, state, child, @waiters[number]) })
    and (every j in 0..@children.size {
      every i in 0..j { not fairness.wins_lottery(state, @children[j], @children[i]) }
    })
    and offers.are_outcomes_of(@waiters, @outcomes)
}

proof fn still_waiting_has_to_wait(state: State, plan: ClearingPlan) {
  require plan.is_of(state)
  require offers.leaves_none_waiting_unfairly(plan.room, plan.waiters, plan.outcomes)
  require every child: Text {
    if state.rankings.row(child) is not none or state.late_choices.row(child) is not none {
      plan.children.has(child)
    }
  }

  claim every child: Text {
    every wanted: Text {
      if still_waits(state, plan.moved, child, wanted) {
        has_to_wait(state, plan.moved, child, wanted)
      }
    }
  } by {
    if still_waits(state, plan.moved, child, wanted) {
      if plan.children.find(child) is some(number) {
        // The waits are best first, so `wanted` is among those that the child has left.
        left_wait_has_to_wait(state, plan, number, wanted)
      }
    }
  }
}

proof fn left_wait_has_to_wait(state: State, plan: ClearingPlan, number: Size, wanted: Id) {
  require plan.is_of(state) and number < plan.children.size
  require offers.leaves_none_waiting_unfairly(plan.room, plan.waiters, plan.outcomes)
  require is_among(
    plan.numbering,
    wanted,
    plan.waiters[number].waits,
    plan.outcomes[number].waits_left,
  )
  claim has_to_wait(state, plan.moved, plan.children[number], wanted)

  waits = plan.waiters[number].waits
  if waits.find_where(wait => plan.numbering.numbers.get(wanted) == some(wait.school)) is some(at) {
    prove room_after(state, plan.moved, wanted) <= 0
    prove every other, rival in plan.waiters {
      if rival.waits.get(plan.outcomes[other].waits_left) is some(won)
          and won.school == waits[at].school {
        not fairness.stands_ahead(state, wanted, plan.children[number], plan.children[other])
      }
    } by {
      if rival.waits.get(plan.outcomes[other].waits_left) is some(won)
          and won.school == waits[at].school {
        prove is_wait_of(plan.numbering, state, plan.children[other], won)
        policy = plan.numbering.schools[won.school].1
        scores_decide(state, wanted, policy, plan.children[number], plan.children[other])
      }
    }
  }
}
