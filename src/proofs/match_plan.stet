// Why deferred acceptance's answer, which is in numbers and scores, is fair to the stored children.
part of match_plan

// Whether `choices` is a child's stored ranking, with their score at each school.
spec fn spells(numbering: Numbering, state: State, child: Id, choices: [Choice]) -> Bool {
  ranking = state.rankings.row(child) else return choices.is_empty()
  choices.size == ranking.schools.size and every at, choice in choices {
    choice.school < numbering.schools.size
      and numbering.schools[choice.school].0 == ranking.schools[at]
      and choice.score
        == score_of(state, child, ranking.schools[at], numbering.schools[choice.school].1)
  }
}

// Whether `placed` is `places`, with ids for numbers.
spec fn names(
  numbering: Numbering,
  children: [Text],
  places: [Choice?],
  placed: [(Text, Text)],
) -> Bool {
  (every (child, school) in placed {
    any number, place in places {
      place is some(got)
        and children.get(number) == some(child)
        and numbering.numbers.get(school) == some(got.school)
    }
  })
    and (every number, place in places {
      if place is some(got) {
        number < children.size
          and got.school < numbering.schools.size
          and placed.has((children[number], numbering.schools[got.school].0))
      }
    })
    and (every school: Text {
      count_at(placed, school)
        == if numbering.numbers.get(school) is some(number) {
          deferred_acceptance.intake(places, number)
        } else {
          0
        }
    })
}

// All that `work_out` works out.
data MatchPlan {
  numbering: Numbering,
  children: List<Text>,
  rankings: List<List<Choice>>,
  capacities: List<Size>,
  places: List<Choice?>,
  placed: List<(Text, Text)>,
}

spec fn MatchPlan.is_of(self, state: State) -> Bool {
  @numbering.is_of(state)
    and @rankings.size == @children.size
    and @places.size == @children.size
    and @capacities.size == @numbering.schools.size
    and (every number, (_, policy) in @numbering.schools { @capacities[number] == policy.capacity })
    and (every number, child in @children { spells(@numbering, state, child, @rankings[number]) })
    and (every j in 0..@children.size {
      every i in 0..j { not fairness.wins_lottery(state, @children[j], @children[i]) }
    })
    and (every child, place in @places {
      if place is some(got) { @rankings[child].has(got) }
    })
    and names(@numbering, @children, @places, @placed)
}

proof fn placed_as_ranked(state: State, plan: MatchPlan) {
  require plan.is_of(state)
  claim every (child, school) in plan.placed { fairness.prefers(state, child, school, none) }

  prove every number, place in plan.places {
    if place is some(got) {
      got.school < plan.numbering.schools.size
        and fairness.prefers(
          state,
          plan.children[number],
          plan.numbering.schools[got.school].0,
          none,
        )
    }
  }
}

proof fn turned_away_is_shut_out(state: State, plan: MatchPlan) {
  require plan.is_of(state)
  require every child: Text {
    if state.rankings.row(child) is not none { plan.children.has(child) }
  }

  require every child, ranking in plan.rankings {
    every at, wanted in ranking {
      if not deferred_acceptance.gets_one_of(plan.places[child], ranking, at + 1) {
        deferred_acceptance.intake(plan.places, wanted.school) == plan.capacities.get(wanted.school)
          and deferred_acceptance.all_come_first(plan.places, child, wanted)
      }
    }
  }

  claim every child: Text {
    every wanted: Text {
      if is_turned_away(state, plan.placed, child, wanted) {
        is_shut_out(state, plan.placed, child, wanted)
      }
    }
  } by {
    if is_turned_away(state, plan.placed, child, wanted) {
      if plan.children.find(child) is some(number)
          and state.rankings.row(child) is some(ranking)
          and ranking.schools.find(wanted) is some(at) {
        prove spells(plan.numbering, state, child, plan.rankings[number])
        turned_away_gets_less(state, plan, number, at, wanted)
        prove count_at(plan.placed, wanted) == fairness.capacity(state, wanted)
        prove every (other, school) in plan.placed {
          school != wanted or not fairness.outranks(state, wanted, child, other)
        } by {
          if school == wanted {
            holder_is_not_outranked(state, plan, number, at, other, wanted)
          }
        }
      }
    }
  }
}

proof fn turned_away_gets_less(state: State, plan: MatchPlan, number: Size, at: Size, wanted: Id) {
  require plan.is_of(state) and number < plan.children.size
  require state.rankings.row(plan.children[number]) is some(ranking)
    and ranking.schools.find(wanted) == some(at)
  require is_turned_away(state, plan.placed, plan.children[number], wanted)
  claim not deferred_acceptance.gets_one_of(plan.places[number], plan.rankings[number], at + 1)
}

proof fn holder_is_not_outranked(
  state: State,
  plan: MatchPlan,
  number: Size,
  at: Size,
  other: Id,
  wanted: Id,
) {
  require plan.is_of(state) and number < plan.children.size and at < plan.rankings[number].size
  require plan.numbering.numbers.get(wanted) == some(plan.rankings[number][at].school)
  require deferred_acceptance.all_come_first(plan.places, number, plan.rankings[number][at])
  require plan.placed.has((other, wanted))
  claim not fairness.outranks(state, wanted, plan.children[number], other)

  choice = plan.rankings[number][at]
  policy = plan.numbering.schools[choice.school].1
  scores_decide(state, wanted, policy, plan.children[number], other)
  prove choice.score == score_of(state, plan.children[number], wanted, policy)
  prove any rival, place in plan.places {
    place is some(got) and plan.children[rival] == other and got.school == choice.school
  }

  prove every rival, place in plan.places {
    if place is some(got) and got.school == choice.school {
      got.score == score_of(state, plan.children[rival], wanted, policy)
    }
  }
}
