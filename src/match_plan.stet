// Works out the match from the stored applications, by deferred acceptance. It saves nothing.
part proofs/match_plan

import ./deferred_acceptance { Choice }
import ./fairness { Id }
import ./numbering { count_at, number_schools, Numbering }
import ./scoring { facts_about, in_lottery_order, score_of, scores_decide }
import ./state { State }

// Returns each child who gets a place, with their school.
pub fn work_out(state: State) -> List<(Text, Text)> {
  claim every (child, school) in result { fairness.prefers(state, child, school, none) }
  claim every school: Text { count_at(result, school) <= fairness.capacity(state, school) }
  claim every child: Text {
    every wanted: Text {
      if is_turned_away(state, result, child, wanted) { is_shut_out(state, result, child, wanted) }
    }
  }

  numbering = number_schools(state)
  children = in_lottery_order(state, state.rankings.all().keys())
  rankings = children.map(child => scored_choices(numbering, state, child))
  capacities = numbering.schools.map(((_, policy)) => Size(policy.capacity))
  places = deferred_acceptance.run(capacities, rankings)
  placed = name_places(numbering, children, places)

  spec plan = MatchPlan { numbering, children, rankings, capacities, places, placed }
  proof placed_as_ranked(state, plan)
  proof turned_away_is_shut_out(state, plan)
  placed
}

fn scored_choices(numbering: Numbering, state: State, child: Str) -> List<Choice> {
  claim spells(numbering, state, child, result)

  facts = facts_about(state, child)
  state.ranking_of(child).map(id => {
    school = numbering.number_of(id)
    Choice { school, score: facts.score_at(id, numbering.schools[school].1) }
  })
}

// Turns the numbers in deferred acceptance's answer back into ids.
fn name_places(numbering: Numbering, children: [Text], places: [Choice?]) -> List<(Text, Text)> {
  claim names(numbering, children, places, result)

  var placed = List<(Text, Text)>()
  for number, place in places {
    if place is some(got) {
      placed.push((children[number], numbering.schools[got.school].0))
    }
  }

  placed
}

// The child ranked `wanted`, and gets neither it nor a school that they ranked higher.
pub spec fn is_turned_away(state: State, placed: [(Text, Text)], child: Id, wanted: Id) -> Bool {
  fairness.prefers(state, child, wanted, none) and every (each, school) in placed {
    each != child or fairness.prefers(state, child, wanted, school)
  }
}

// The school is full, and the child outranks none of its children.
pub spec fn is_shut_out(state: State, placed: [(Text, Text)], child: Id, wanted: Id) -> Bool {
  count_at(placed, wanted) == fairness.capacity(state, wanted) and every (other, school) in placed {
    school != wanted or not fairness.outranks(state, wanted, child, other)
  }
}
