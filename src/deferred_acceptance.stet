// Deferred acceptance, in which the children apply. Children and schools are known here by their
// positions in the lists that `run` is given.

// One line of a child's ranking. The lower the score, the higher the child's priority there.
pub data Choice { school: Size, score: Int }

// A child as one school sees them.
data Applicant { score: Int, child: Size }

// Of two children with the same score, the one who is earlier in the list has priority.
fn Applicant.outranks(self, other: Applicant) -> Bool {
  @score < other.score or (@score == other.score and @child < other.child)
}

// The applicants whom a school is holding, with the highest priority first.
type Shortlist { capacity: Size, held: List<Applicant> = [] }
  claim @held.size <= @capacity
  claim every j in 0..@held.size {
    every i in 0..j { not @held[j].outranks(@held[i]) }
  }

// Holds the applicant. If that's one too many, it rejects the lowest, who may be this one.
fn Shortlist.consider(edit self, applicant: Applicant) -> Applicant? {
  at = @held.partition_point(other => other.outranks(applicant))
  @held.insert(at, applicant)
  if @held.size > @capacity { @held.pop() } else { none }
}

// Returns, for each child, the position in their ranking of the school that holds them at the end.
// That's the ranking's size if every school on it has rejected them.
//
// Children apply one at a time, which gives the same result as applying in rounds.
pub fn run(capacities: [Size], rankings: [List<Choice>]) -> List<Size> {
  require every ranking in rankings {
    every choice in ranking { choice.school < capacities.size }
  }

  var shortlists = capacities.map(capacity => Shortlist { capacity })
  var reached = List.filled(rankings.size, Size(0))
  for first in 0..rankings.size {
    var child: Size = first
    while reached[child] < rankings[child].size {
      choice = rankings[child][reached[child]]
      applicant = Applicant { score: choice.score, child }
      rejected = shortlists[choice.school].consider(applicant) else break
      child = rejected.child
      reached[child] += 1
    }
  }

  reached
}
