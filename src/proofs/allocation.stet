// Why deferred acceptance's answer, which is in numbers and scores, is fair to the stored children.
part of allocation

spec fn Numbering.is_of(self, state: State) -> Bool {
  every (id, policy) in @schools { state.schools.row(id)?.policy == some(policy) }
}

// Whether `choices` is a child's stored ranking, with their score at each school.
spec fn Numbering.spells(self, state: State, child: Id, choices: [Choice]) -> Bool {
  ranking = state.rankings.row(child) else return choices.is_empty()
  choices.size == ranking.schools.size and every at, choice in choices {
    choice.school < @schools.size
      and @schools[choice.school].0 == ranking.schools[at]
      and choice.score == score_of(state, child, ranking.schools[at], @schools[choice.school].1)
  }
}

// Whether `placed` is `places`, with ids for numbers.
spec fn Numbering.names(self, children: [Text], places: [Choice?], placed: [(Text, Text)]) -> Bool {
  (every (child, school) in placed {
    any number, place in places {
      place is some(got)
        and children.get(number) == some(child)
        and @numbers.get(school) == some(got.school)
    }
  })
    and (every number, place in places {
      if place is some(got) {
        number < children.size
          and got.school < @schools.size
          and placed.has((children[number], @schools[got.school].0))
      }
    })
    and (every school: Text {
      count_at(placed, school)
        == if @numbers.get(school) is some(number) {
          deferred_acceptance.intake(places, number)
        } else {
          0
        }
    })
}

// All that `allocate` works out.
data Run {
  numbering: Numbering,
  children: List<Text>,
  rankings: List<List<Choice>>,
  capacities: List<Size>,
  places: List<Choice?>,
  placed: List<(Text, Text)>,
}

spec fn Run.is_of(self, state: State) -> Bool {
  @numbering.is_of(state)
    and @rankings.size == @children.size
    and @places.size == @children.size
    and @capacities.size == @numbering.schools.size
    and (every number, (_, policy) in @numbering.schools { @capacities[number] == policy.capacity })
    and (every number, child in @children { @numbering.spells(state, child, @rankings[number]) })
    and (every j in 0..@children.size {
      every i in 0..j { not fairness.wins_lottery(state, @children[j], @children[i]) }
    })
    and (every child, place in @places {
      if place is some(got) { @rankings[child].has(got) }
    })
    and @numbering.names(@children, @places, @placed)
}

proof fn placed_as_ranked(state: State, run: Run) {
  require run.is_of(state)
  claim every (child, school) in run.placed { fairness.prefers(state, child, school, none) }

  prove every number, place in run.places {
    if place is some(got) {
      got.school < run.numbering.schools.size
        and fairness.prefers(state, run.children[number], run.numbering.schools[got.school].0, none)
    }
  }
}

proof fn turned_away_is_shut_out(state: State, run: Run) {
  require run.is_of(state)
  require every child: Text {
    if state.rankings.row(child) is not none { run.children.has(child) }
  }

  require every child, ranking in run.rankings {
    every at, wanted in ranking {
      if not deferred_acceptance.gets_one_of(run.places[child], ranking, at + 1) {
        deferred_acceptance.intake(run.places, wanted.school) == run.capacities.get(wanted.school)
          and deferred_acceptance.all_come_first(run.places, child, wanted)
      }
    }
  }

  claim every child: Text {
    every wanted: Text {
      if is_turned_away(state, run.placed, child, wanted) {
        is_shut_out(state, run.placed, child, wanted)
      }
    }
  } by {
    if is_turned_away(state, run.placed, child, wanted) {
      if run.children.find(child) is some(number)
          and state.rankings.row(child) is some(ranking)
          and ranking.schools.find(wanted) is some(at) {
        prove run.numbering.spells(state, child, run.rankings[number])
        turned_away_gets_less(state, run, number, at, wanted)
        prove count_at(run.placed, wanted) == fairness.capacity(state, wanted)
        prove every (other, school) in run.placed {
          school != wanted or not fairness.outranks(state, wanted, child, other)
        } by {
          if school == wanted {
            holder_is_not_outranked(state, run, number, at, other, wanted)
          }
        }
      }
    }
  }
}

proof fn turned_away_gets_less(state: State, run: Run, number: Size, at: Size, wanted: Id) {
  require run.is_of(state) and number < run.children.size
  require state.rankings.row(run.children[number]) is some(ranking)
    and ranking.schools.find(wanted) == some(at)
  require is_turned_away(state, run.placed, run.children[number], wanted)
  claim not deferred_acceptance.gets_one_of(run.places[number], run.rankings[number], at + 1)
}

proof fn holder_is_not_outranked(
  state: State,
  run: Run,
  number: Size,
  at: Size,
  other: Id,
  wanted: Id,
) {
  require run.is_of(state) and number < run.children.size and at < run.rankings[number].size
  require run.numbering.numbers.get(wanted) == some(run.rankings[number][at].school)
  require deferred_acceptance.all_come_first(run.places, number, run.rankings[number][at])
  require run.placed.has((other, wanted))
  claim not fairness.outranks(state, wanted, run.children[number], other)

  choice = run.rankings[number][at]
  policy = run.numbering.schools[choice.school].1
  scores_decide(state, wanted, policy, run.children[number], other)
  prove choice.score == score_of(state, run.children[number], wanted, policy)
  prove any rival, place in run.places {
    place is some(got) and run.children[rival] == other and got.school == choice.school
  }

  prove every rival, place in run.places {
    if place is some(got) and got.school == choice.school {
      got.score == score_of(state, run.children[rival], wanted, policy)
    }
  }
}
