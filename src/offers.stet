// Offers each vacancy to the first child on that school's waiting list, and then the seat that they
// leave, until no school has both. Children and schools are known here by their positions in the
// lists that `run` is given.
//
// Here the schools do the offering, so deferred_acceptance.stet wouldn't give the same result.
part proofs/offers

// One school that a child is waiting for. The lower the score, the higher their priority there.
pub data Wait { school: Size, is_late: Bool, score: Int }

// A child's school, if they have one, and their waits, with the best first.
pub data Waiter { school: Size?, waits: List<Wait> }

// A child keeps their first `waits_left` waits. If that isn't all of them, the next one gave them
// their school.
pub data Outcome { school: Size?, waits_left: Size }

// Returns each child's outcome. A school's `room` is its capacity less its children, so it's below
// zero if appeals have taken extra seats. Ties go to the child who is earlier in the list.
pub fn run(room: [Int], children: [Waiter]) -> List<Outcome> {
  claim are_outcomes_of(children, result)
  claim overfills_none(room, children, result)
  claim leaves_none_waiting_unfairly(room, children, result)

  var progress = Progress {
    room: copy room,
    queues: queues_for(room.size, children),
    outcomes: children.map(child => Outcome { school: child.school, waits_left: child.waits.size }),
  }

  prove every school in 0..room.size { gain(children, progress.outcomes, school) == 0 }

  // The schools that may have an offer to make.
  var pending = List.filled_by(room.size, school => Size(school))
  while pending.last() is some(school) {
    invariant progress.is_sound(room, children)
    invariant every each in 0..room.size {
      pending.has(each) or progress.room[each] <= 0 or progress.queues[each].is_empty()
    }

    if progress.room[school] <= 0 or progress.queues[school].is_empty() {
      _ = pending.pop()
    } else if progress.offer(room, children, school) is some(vacated) {
      pending.push(vacated)
    }
  }

  progress.outcomes
}

pub spec fn are_outcomes_of(children: [Waiter], outcomes: [Outcome]) -> Bool {
  outcomes.size == children.size and every child, waiter in children {
    if waiter.waits.get(outcomes[child].waits_left) is some(won) {
      outcomes[child].school == some(won.school)
    } else {
      outcomes[child].waits_left == waiter.waits.size and outcomes[child].school == waiter.school
    }
  }
}

// How many more children a school has than it had.
pub spec fn gain(children: [Waiter], outcomes: [Outcome], school: Int) -> Int {
  outcomes.count(outcome => outcome.school is some(now) and now == school)
    - children.count(waiter => waiter.school is some(was) and was == school)
}

// Any school that takes a child has room for all that it gains.
pub spec fn overfills_none(room: [Int], children: [Waiter], outcomes: [Outcome]) -> Bool {
  outcomes.size == children.size and every child, waiter in children {
    if waiter.waits.get(outcomes[child].waits_left) is some(won) {
      won.school < room.size and gain(children, outcomes, won.school) <= room[won.school]
    }
  }
}

// A school that a child still waits for has no room left, and took nobody who stood behind them.
pub spec fn leaves_none_waiting_unfairly(
  room: [Int],
  children: [Waiter],
  outcomes: [Outcome],
) -> Bool {
  outcomes.size == children.size and every child, waiter in children {
    every at, wait in waiter.waits {
      if at < outcomes[child].waits_left {
        wait.school < room.size
          and gain(children, outcomes, wait.school) >= room[wait.school]
          and every other, rival in children {
            if rival.waits.get(outcomes[other].waits_left) is some(won) {
              won.school != wait.school or not comes_first(wait, child, won, other)
            }
          }
      }
    }
  }
}

pub spec fn comes_first(wait: Wait, child: Int, rival: Wait, other: Int) -> Bool {
  if wait.is_late != rival.is_late { return rival.is_late }
  wait.score < rival.score or (wait.score == rival.score and child < other)
}

// A wait as its school sees it. It's the child's wait number `at`.
data Entry { is_late: Bool, score: Int, child: Size, at: Size }

// Each school's waiting list, from last to first.
fn queues_for(schools: Size, children: [Waiter]) -> List<List<Entry>> {
  claim result.size == schools and has_every_wait(result, children, children.size)
  claim has_only_waits(result, children)
  claim every queue in result { is_last_to_first(queue) }

  var queues = List.filled(schools, List<Entry>())
  for child, waiter in children {
    for at, wait in waiter.waits {
      invariant every done in 0..at { is_queued(queues, waiter.waits[done], child, done) }

      queues[wait.school].push(Entry { is_late: wait.is_late, score: wait.score, child, at })
    }
  }

  for school in 0..schools { put_last_to_first(edit queues[school]) }

  queues
}

fn put_last_to_first(edit queue: List<Entry>) {
  claim is_last_to_first(queue)
  claim every entry: Entry { queue.has(entry) == (old queue).has(entry) }

  queue.sort_by(entry => (entry.is_late, entry.score, entry.child))
  queue.reverse()
}

// `queues` has the entries that haven't had an offer yet.
type Progress { room: List<Int>, queues: List<List<Entry>>, outcomes: List<Outcome> }

// Offers a seat to the first child in a school's queue, who takes it unless they've done better
// meanwhile. Returns the school that they leave, if any.
fn Progress.offer(edit self, room: [Int], children: [Waiter], school: Size) -> Size? {
  proved require @is_sound(room, children) and school < room.size and @room[school] > 0
  claim @is_sound(room, children)
  claim if result is some(vacated) { vacated < room.size }
  claim every other in 0..room.size {
    if other != school {
      @queues[other] == (old @queues)[other]
        and (result == some(other) or @room[other] == (old @room)[other])
    }
  }

  entry = try @queues[school].pop()
  was = @outcomes[entry.child]
  if entry.at >= was.waits_left { return none }

  @outcomes[entry.child] = Outcome { school, waits_left: entry.at }
  @room[school] -= 1
  vacated = try was.school
  @room[vacated] += 1
  vacated
}
