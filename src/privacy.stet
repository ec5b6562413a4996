// Proves that what a school can read doesn't depend on any family's ranking, other than through who
// has a place. Nothing calls this code.
import error
import ./paging { Page, Wanted }
import ./rosters
import ./round
import ./schools
import ./seats
import ./state { State }

// Every route that reads stored data for a school. Add a case for each new one.
pub type Question =
  | round(Moment)
  | schools(Wanted)
  | school(Text)
  | seats(Text)
  | roster(Text, Wanted)

type Answer =
  | round(round.RoundView)
  | schools(Page<schools.SchoolView>)
  | school(schools.SchoolView)
  | seats(seats.Seats)
  | roster(Page<rosters.Entry>)
  | refused(error.Error)

fn answer(state: State, question: Question) -> Answer {
  reply(state, question) catch refusal { :refused(refusal) }
}

fn reply(state: State, question: Question) -> Answer {
  match question {
    :round(now) => :round(round.view(state, now))
    :schools(wanted) => :schools(schools.directory(state, wanted))
    :school(id) => :school(schools.entry(state, id))
    :seats(id) => :seats(seats.seats(state, id))
    :roster(id, wanted) => :roster(rosters.roster(state, id, wanted))
  }
}

// Swapping in any other rankings, claims, results, appeals and waiting lists changes no answer.
pub fn rankings_change_no_answer(
  edit state: State,
  other: State,
  question: Question,
) -> ProofOnly<Bool> fails nothing {
  claim result

  before = answer(state, question)
  state.rankings = copy other.rankings
  state.claims = copy other.claims
  state.results = copy other.results
  state.appeals = copy other.appeals
  state.done_waiting = copy other.done_waiting
  proof_only(identical(before, answer(state, question)))
}
