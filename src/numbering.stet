// deferred_acceptance.stet and offers.stet know a school by a number, and not by its id.
import ./fairness { Id }
import ./state { Policy, State }

// The schools that take part, with the number of each.
pub type Numbering {
  pub readonly schools: List<(Text, Policy)>,
  pub readonly numbers: Map<Text, Size>,
}
  claim every number, (id, _) in @schools { @numbers.get(id) == some(number) }
  claim every id, number in @numbers { number < @schools.size and @schools[number].0 == id }

pub fn number_schools(state: State) -> Numbering {
  claim result.is_of(state)

  var schools = List<(Text, Policy)>(), numbers = Map<Text, Size>()
  rows = state.schools.all().to_list()
  for at, (id, school) in rows {
    invariant every later in at..rows.size { not numbers.has(rows[later].0) }

    policy = school.policy else continue
    numbers[id] = schools.size
    schools.push((id, policy))
  }

  Numbering { schools, numbers }
}

pub fn Numbering.number_of(self, school: Str) -> Size {
  @numbers.get(school) else panic("only a school with a policy can be chosen")
}

pub spec fn Numbering.is_of(self, state: State) -> Bool {
  every (id, policy) in @schools { state.schools.row(id)?.policy == some(policy) }
}

// How many children a plan sends to a school, once its numbers are ids again.
pub spec fn count_at(placed: [(Text, Text)], school: Id) -> Int {
  placed.count(((_, at)) => at == school)
}
