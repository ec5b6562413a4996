// Why the outcomes of the offers, which are in numbers and scores, are fair to the stored children.
part of allocation

// Whether `waits` are these schools, with the child's standing at each.
spec fn Numbering.lists_waits(
  self,
  state: State,
  child: Id,
  schools: [Text],
  waits: [Wait],
) -> Bool {
  waits.size == schools.size and every at, wait in waits {
    @is_wait_of(state, child, wait) and @schools[wait.school].0 == schools[at]
  }
}

spec fn Numbering.is_wait_of(self, state: State, child: Id, wait: Wait) -> Bool {
  (id, policy) = @schools.get(wait.school) else return false
  fairness.is_waiting(state, child, id)
    and wait.is_late != fairness.is_ranked(state, child, id)
    and wait.score == score_of(state, child, id, policy)
}

// Whether one of the first `count` waits is for this school.
spec fn Numbering.is_among(self, school: Id, waits: [Wait], count: Int) -> Bool {
  any at, wait in waits { at < count and @numbers.get(school) == some(wait.school) }
}

spec fn Numbering.has_school_of(self, state: State, child: Id, waiter: Waiter) -> Bool {
  if fairness.school_of(state, child) is some(id) {
    waiter.school is not none and waiter.school == @numbers.get(id)
  } else {
    waiter.school is none
  }
}

spec fn Numbering.has_schools_of(self, state: State, children: [Text], waiters: [Waiter]) -> Bool {
  waiters.size == children.size
    and every number, child in children { @has_school_of(state, child, waiters[number]) }
}

// Whether `waiter` has a child's school, and all of their waits with the best first.
spec fn Numbering.describes(self, state: State, child: Id, waiter: Waiter) -> Bool {
  @has_school_of(state, child, waiter)
    and (every wait in waiter.waits { @is_wait_of(state, child, wait) })
    and every school: Text {
      if fairness.is_waiting(state, child, school) {
        @is_among(school, waiter.waits, waiter.waits.size) and every at, wait in waiter.waits {
          if fairness.would_rather(state, child, school, @schools[wait.school].0) {
            @is_among(school, waiter.waits, at)
          }
        }
      }
    }
}

// Whether `moved` has the moves of the first `count` children, with ids for numbers.
spec fn Numbering.names_moves(
  self,
  children: [Text],
  waiters: [Waiter],
  outcomes: [Outcome],
  count: Int,
  moved: [(Text, Text)],
) -> Bool {
  waiters.size == children.size
    and outcomes.size == children.size
    and (every (child, school) in moved {
      any number, waiter in waiters {
        waiter.waits.get(outcomes[number].waits_left) is some(won)
          and children[number] == child
          and @numbers.get(school) == some(won.school)
      }
    })
    and every number, waiter in waiters {
      if number < count and waiter.waits.get(outcomes[number].waits_left) is some(won) {
        won.school < @schools.size and moved.has((children[number], @schools[won.school].0))
      }
    }
}

// All that `reallocate` works out.
data Reallocation {
  numbering: Numbering,
  children: List<Text>,
  waiters: List<Waiter>,
  room: List<Int>,
  outcomes: List<Outcome>,
  moved: List<(Text, Text)>,
}

spec fn Reallocation.is_of(self, state: State) -> Bool {
  @numbering.is_of(state)
    and @numbering.names_moves(@children, @waiters, @outcomes, @outcomes.size, @moved)
    and @room.size == @numbering.schools.size
    and (every school, (id, _) in @numbering.schools {
      room_after(state, @moved, id) == @room[school] - offers.gain(@waiters, @outcomes, school)
    })
    and (every number, child in @children { @numbering.describes(state, child, @waiters[number]) })
    and (every j in 0..@children.size {
      every i in 0..j { not fairness.wins_lottery(state, @children[j], @children[i]) }
    })
    and offers.are_outcomes_of(@waiters, @outcomes)
}

proof fn still_waiting_has_to_wait(state: State, run: Reallocation) {
  require run.is_of(state)
  require offers.leaves_none_waiting_unfairly(run.room, run.waiters, run.outcomes)
  require every child: Text {
    if state.rankings.row(child) is not none or state.late_choices.row(child) is not none {
      run.children.has(child)
    }
  }

  claim every child: Text {
    every wanted: Text {
      if still_waits(state, run.moved, child, wanted) {
        has_to_wait(state, run.moved, child, wanted)
      }
    }
  } by {
    if still_waits(state, run.moved, child, wanted) {
      if run.children.find(child) is some(number) {
        // The waits are best first, so `wanted` is among those that the child has left.
        left_wait_has_to_wait(state, run, number, wanted)
      }
    }
  }
}

proof fn left_wait_has_to_wait(state: State, run: Reallocation, number: Size, wanted: Id) {
  require run.is_of(state) and number < run.children.size
  require offers.leaves_none_waiting_unfairly(run.room, run.waiters, run.outcomes)
  require run.numbering.is_among(wanted, run.waiters[number].waits, run.outcomes[number].waits_left)
  claim has_to_wait(state, run.moved, run.children[number], wanted)

  waits = run.waiters[number].waits
  if waits.find_where(wait => run.numbering.numbers.get(wanted) == some(wait.school)) is some(at) {
    prove room_after(state, run.moved, wanted) <= 0
    prove every other, rival in run.waiters {
      if rival.waits.get(run.outcomes[other].waits_left) is some(won)
          and won.school == waits[at].school {
        not fairness.stands_ahead(state, wanted, run.children[number], run.children[other])
      }
    } by {
      if rival.waits.get(run.outcomes[other].waits_left) is some(won)
          and won.school == waits[at].school {
        prove run.numbering.is_wait_of(state, run.children[other], won)
        policy = run.numbering.schools[won.school].1
        scores_decide(state, wanted, policy, run.children[number], run.children[other])
      }
    }
  }
}
