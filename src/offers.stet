// Offers each vacancy to the first child on that school's waiting list, and then the seat that they
// leave, until no school has both. Children and schools are known here by their positions in the
// lists that `run` is given.
//
// Here the schools do the offering, so deferred_acceptance.stet wouldn't give the same result.

// One school that a child is waiting for. The lower the score, the higher their priority there.
pub data Wait { school: Size, is_late: Bool, score: Int }

// A child's school, if they have one, and their waits, with the best first.
pub data Waiter { school: Size?, waits: List<Wait> }

// A child keeps their first `waits_left` waits. If that isn't all of them, the next one gave them
// their school.
pub data Outcome { school: Size?, waits_left: Size }

// Returns each child's outcome. A school's `room` is its capacity less its children, so it's below
// zero if appeals have taken extra seats. Ties go to the child who is earlier in the list.
pub fn run(room: [Int], children: [Waiter]) -> List<Outcome> {
  var progress = Progress {
    room: copy room,
    queues: queues_for(room.size, children),
    outcomes: children.map(child => Outcome { school: child.school, waits_left: child.waits.size }),
  }

  // The schools that may have an offer to make.
  var pending = List.filled_by(room.size, school => Size(school))
  while pending.last() is some(school) {
    if progress.room[school] <= 0 or progress.queues[school].is_empty() {
      _ = pending.pop()
    } else if progress.offer(school) is some(vacated) {
      pending.push(vacated)
    }
  }

  progress.outcomes
}

// A wait as its school sees it. It's the child's wait number `at`.
data Entry { is_late: Bool, score: Int, child: Size, at: Size }

// Each school's waiting list, from last to first.
fn queues_for(schools: Size, children: [Waiter]) -> List<List<Entry>> {
  var queues = List.filled(schools, List<Entry>())
  for child, waiter in children {
    for at, wait in waiter.waits {
      queues[wait.school].push(Entry { is_late: wait.is_late, score: wait.score, child, at })
    }
  }

  for edit queue in queues {
    queue.sort_by(entry => (entry.is_late, entry.score, entry.child))
    queue.reverse()
  }

  queues
}

// `queues` has the entries that haven't had an offer yet.
type Progress { room: List<Int>, queues: List<List<Entry>>, outcomes: List<Outcome> }

// Offers a seat to the first child in a school's queue, who takes it unless they've done better
// meanwhile. Returns the school that they leave, if any.
fn Progress.offer(edit self, school: Size) -> Size? {
  entry = try @queues[school].pop()
  was = @outcomes[entry.child]
  if entry.at >= was.waits_left { return none }

  @outcomes[entry.child] = Outcome { school, waits_left: entry.at }
  @room[school] -= 1
  vacated = try was.school
  @room[vacated] += 1
  vacated
}
