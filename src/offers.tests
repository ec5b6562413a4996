// There are few values, so that seats are contested and scores tie.
type School = Int where 0 <= it < 5
type Room = Int where -1 <= it <= 2
type Score = Int where 0 <= it <= 2

data SampleChild { school: School?, waits: List<(School, Bool, Score)> }

// A child waits for a school once, and never for their own.
fn SampleChild.waiter(self) -> Waiter {
  var waits = List<Wait>()
  for (school, is_late, score) in @waits {
    if @school != some(school) and not waits.any(wait => wait.school == school) {
      waits.push(Wait { school, is_late, score })
    }
  }

  Waiter { school: @school.map(school => Size(school)), waits }
}

// One admission, as an officer would make it. Returns false if it's refused.
fn admit(edit room: [Int], edit children: [Waiter], school: Size) -> Bool {
  var list = List<(Bool, Int, Int, Int)>()
  for child, waiter in children {
    at = waiter.waits.find_where(wait => wait.school == school) else continue
    list.push((waiter.waits[at].is_late, waiter.waits[at].score, child, at))
  }

  (_, _, child, at) = list.min() else return false
  if room[school] <= 0 { return false }
  if children[child].school is some(vacated) { room[vacated] += 1 }
  room[school] -= 1
  children[child] = Waiter { school, waits: copy children[child].waits[..at] }
  true
}

test "it ends where single admissions do, in whatever order they're made" (
  sample_room: [Room; 5],
  sample: [SampleChild; 9],
  first_tries: List<School>,
) {
  var room = sample_room.map(seats => Int(seats)), children = sample.map(child => child.waiter())
  outcomes = run(room, children)

  for school in first_tries { _ = admit(edit room, edit children, school) }
  var school: Size = 0
  while school < 5 {
    school = if admit(edit room, edit children, school) { 0 } else { school + 1 }
  }

  expect outcomes
    == children.map(child => Outcome { school: child.school, waits_left: child.waits.size })
}

fn waiting(school: Size, score: Int) -> Wait { Wait { school, is_late: false, score } }

test "two children swap schools only if a vacancy lets one of them go first" {
  children = [
    Waiter { school: 0, waits: [waiting(1, 0), waiting(2, 0)] },
    Waiter { school: 1, waits: [waiting(0, 0)] },
  ]

  expect run([0, 0, 0], children).map(outcome => outcome.school) == [some(0), some(1)]
  expect run([0, 0, 1], children).map(outcome => outcome.school) == [some(1), some(0)]
}

test "each school takes its own first child, though both children would rather swap" {
  children = [
    Waiter { school: none, waits: [waiting(0, 1), waiting(1, 0)] },
    Waiter { school: none, waits: [waiting(1, 1), waiting(0, 0)] },
  ]

  expect run([1, 1], children).map(outcome => outcome.school) == [some(1), some(0)]
}
