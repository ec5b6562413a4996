// What stays true while a match is under way, and why that makes its result fair.
part of deferred_acceptance

// The school is full of applicants who outrank this one. Once that's so, it stays so.
spec fn Shortlist.shuts_out(self, applicant: Applicant) -> Bool {
  @held.size == @capacity and every each in @held { each.outranks(applicant) }
}

// The child is being held, or has nowhere left to apply.
spec fn Progress.is_settled(self, rankings: [List<Choice>], child: Int) -> Bool {
  @places[child] is not none or @rejections[child] == rankings[child].size
}

spec fn Progress.is_sound(self, capacities: [Size], rankings: [List<Choice>]) -> Bool {
  @shortlists.size == capacities.size
    and @rejections.size == rankings.size
    and @places.size == rankings.size
    and (every ranking in rankings {
      every choice in ranking { choice.school < capacities.size }
    })
    and (every child, ranking in rankings { @rejections[child] <= ranking.size })
    // The shortlists and the places say the same thing.
    and (every school, shortlist in @shortlists {
      shortlist.capacity == capacities[school] and shortlist.held.size == intake(@places, school)
    })
    and (every school, shortlist in @shortlists {
      every each in shortlist.held {
        each.child < @places.size
          and @places[each.child] == some(Choice { school, score: each.score })
      }
    })
    and (every child, place in @places {
      if place is some(got) {
        @rejections[child] < rankings[child].size
          and got == rankings[child][@rejections[child]]
          and @shortlists[got.school].held.has(Applicant { score: got.score, child })
      }
    })
    // Every rejection so far is still justified.
    and (every child, ranking in rankings {
      every at in 0..@rejections[child] {
        @shortlists[ranking[at].school].shuts_out(Applicant { score: ranking[at].score, child })
      }
    })
}

proof fn sound_is_fair(progress: Progress, capacities: [Size], rankings: [List<Choice>]) {
  require progress.is_sound(capacities, rankings)
  require every child in 0..rankings.size { progress.is_settled(rankings, child) }
  claim every child, ranking in rankings {
    every at, wanted in ranking {
      if not gets_one_of(progress.places[child], ranking, at + 1) {
        intake(progress.places, wanted.school) == capacities[wanted.school]
          and all_come_first(progress.places, child, wanted)
      }
    }
  }
}
