// Deferred acceptance, in which the children apply. Children and schools are known here by their
// positions in the lists that `run` is given.
part proofs/deferred_acceptance

// One line of a child's ranking. The lower the score, the higher the child's priority there. Of two
// children with the same score, the one who is earlier in the list has priority.
pub data Choice { school: Size, score: Int }

// Returns the choice that each child gets, or none if every school that they ranked rejects them.
//
// Children apply one at a time, which gives the same result as applying in rounds.
pub fn run(capacities: [Size], rankings: [List<Choice>]) -> List<Choice?> {
  require every ranking in rankings {
    every choice in ranking { choice.school < capacities.size }
  }

  claim result.size == rankings.size

  // A child is placed only at a school that they ranked.
  claim every child, place in result {
    if place is some(got) { rankings[child].has(got) }
  }

  // No school is overfilled.
  claim every school, capacity in capacities { intake(result, school) <= capacity }

  // A school that a child would rather have is full, and all of its children have higher priority.
  claim every child, ranking in rankings {
    every at, wanted in ranking {
      if not gets_one_of(result[child], ranking, at + 1) {
        intake(result, wanted.school) == capacities[wanted.school]
          and all_come_first(result, child, wanted)
      }
    }
  }

  var progress = Progress {
    shortlists: capacities.map(capacity => Shortlist { capacity }),
    rejections: List.filled(rankings.size, Size(0)),
    places: List<Choice?>.filled(rankings.size, none),
  }

  for first in 0..rankings.size {
    var child: Size = first
    while progress.rejections[child] < rankings[child].size {
      invariant progress.is_sound(capacities, rankings)
      invariant child <= first and progress.places[child] is none
      invariant every other in 0..first + 1 {
        other == child or progress.is_settled(rankings, other)
      }

      invariant every other in first + 1..rankings.size { progress.places[other] is none }

      child = progress.apply(capacities, rankings, child) else break
    }
  }

  // Once every child is settled, the rejections that are still justified make the result fair.
  proof sound_is_fair(progress, capacities, rankings)
  progress.places
}

// How many children are placed at a school.
pub spec fn intake(places: [Choice?], school: Int) -> Int {
  places.count(place => place is some(got) and got.school == school)
}

// Whether a place is one of the first `count` choices in a ranking.
pub spec fn gets_one_of(place: Choice?, ranking: [Choice], count: Int) -> Bool {
  any at, choice in ranking { at < count and place == some(choice) }
}

// Whether everyone who is placed at the school that `child` wanted has priority over them there.
pub spec fn all_come_first(places: [Choice?], child: Int, wanted: Choice) -> Bool {
  every other, place in places {
    if place is some(got) and got.school == wanted.school {
      got.score < wanted.score or (got.score == wanted.score and other < child)
    }
  }
}

// A match that's under way. `rejections` counts the schools that have rejected each child, and
// `places` has the choice at which each is being held.
type Progress { shortlists: List<Shortlist>, rejections: List<Size>, places: List<Choice?> }

// An unplaced child applies to their top remaining choice. Returns the child whom that school
// rejects, if it rejects one.
fn Progress.apply(edit self, capacities: [Size], rankings: [List<Choice>], child: Size) -> Size? {
  proved require @is_sound(capacities, rankings) and child < rankings.size
  proved require @places[child] is none and @rejections[child] < rankings[child].size
  claim @is_sound(capacities, rankings)
  claim if result is some(loser) {
    loser < rankings.size
      and @places[loser] is none
      and (loser == child or (old @places)[loser] is not none)
  }

  claim result == some(child) or @places[child] is not none
  claim every other in 0..rankings.size {
    if other != child and result != some(other) {
      @places[other] == (old @places)[other] and @rejections[other] == (old @rejections)[other]
    }
  }

  choice = rankings[child][@rejections[child]]
  @places[child] = choice
  rejected = try @shortlists[choice.school].consider(Applicant { score: choice.score, child })
  @places[rejected.child] = none
  @rejections[rejected.child] += 1
  rejected.child
}

// A child as one school sees them.
data Applicant { score: Int, child: Size }

fn Applicant.outranks(self, other: Applicant) -> Bool {
  @score < other.score or (@score == other.score and @child < other.child)
}

// The applicants whom a school is holding, with the highest priority first.
type Shortlist { capacity: Size, held: List<Applicant> = [] }
  claim @held.size <= @capacity
  claim every j in 0..@held.size {
    every i in 0..j { @held[i].outranks(@held[j]) }
  }

// Holds the applicant. If that's one too many, it rejects the lowest, who may be this one.
fn Shortlist.consider(edit self, applicant: Applicant) -> Applicant? {
  proved require not @held.has(applicant)
  claim @capacity == old @capacity
  claim @held.size == (old @held).size + if result is none { 1 } else { 0 }
  claim every each in @held { each == applicant or (old @held).has(each) }
  claim every each in old @held { result == some(each) or @held.has(each) }
  claim result == some(applicant) or @held.has(applicant)
  claim if result is some(rejected) {
    @shuts_out(rejected) and (rejected == applicant or (old @held).has(rejected))
  }

  claim every earlier: Applicant {
    if (old self).shuts_out(earlier) { @shuts_out(earlier) }
  }

  at = @held.partition_point(other => other.outranks(applicant))
  @held.insert(at, applicant)
  if @held.size > @capacity { @held.pop() } else { none }
}
