// A school's priority rules, and the order that they put children in.
import json { Json }

// Each of these but distance is a ground that a family has to claim.
pub type Criterion = in_care | medical_need | sibling | staff_child | distance
pub Criterion is Json

pub type Ground = Criterion where it is not :distance, "can't be distance"

// The first criterion on which two children differ decides between them.
pub type Priorities = List<Criterion>
  where Criterion.all.all(criterion => it.count(each => each == criterion) <= 1),
    "can't name a criterion twice"

// Positions are whole meters on the district's map grid, so that distances compare exactly.
const grid_size = 10_000_000
pub type Meters = Int where 0 <= it <= grid_size
pub data Point is Json { east: Meters, north: Meters }

const max_squared_distance = 2 * grid_size * grid_size
pub type SquaredDistance = Int where 0 <= it <= max_squared_distance

pub fn squared_distance(a: Point, b: Point) -> SquaredDistance {
  (a.east - b.east) * (a.east - b.east) + (a.north - b.north) * (a.north - b.north)
}

// All that a school's rules may look at in a child. The family's ranking is no part of it.
pub data Standing { grounds: List<Ground>, squared_distance: SquaredDistance }

// Packs a child's standing into one number, which is lower for higher priority. Each criterion is
// one digit. No criterion comes twice, so the digits take at most 52 bits.
pub fn score(priorities: [Criterion], standing: Standing) -> Int {
  claim result == exact_score(priorities, standing)

  var total = 0
  for criterion in priorities {
    total = if criterion is :distance {
      total * (max_squared_distance + 1) + standing.squared_distance
    } else {
      total * 2 + if standing.grounds.has(criterion) { 0 } else { 1 }
    }
  }

  total
}

// Comparing two children's scores is the same as going through the rules in order.
pub proof fn scores_follow_the_rules(priorities: [Criterion], a: Standing, b: Standing) {
  claim (score(priorities, a) < score(priorities, b)) == comes_first(priorities, a, b)
  claim (score(priorities, a) == score(priorities, b)) == ties(priorities, a, b)

  exact_scores_follow_the_rules(priorities, a, b)
}

spec fn is_better(criterion: Criterion, a: Standing, b: Standing) -> Bool {
  if criterion is :distance { return a.squared_distance < b.squared_distance }
  a.grounds.has(criterion) and not b.grounds.has(criterion)
}

pub spec fn ties(priorities: [Criterion], a: Standing, b: Standing) -> Bool {
  every criterion in priorities {
    not is_better(criterion, a, b) and not is_better(criterion, b, a)
  }
}

pub spec fn comes_first(priorities: [Criterion], a: Standing, b: Standing) -> Bool {
  last = priorities.last() else return false
  earlier = priorities[..priorities.size - 1]
  comes_first(earlier, a, b) or (ties(earlier, a, b) and is_better(last, a, b))
}

pub spec fn exact_score(priorities: [Criterion], standing: Standing) -> Int {
  last = priorities.last() else return 0
  earlier = exact_score(priorities[..priorities.size - 1], standing)
  if last is :distance {
    return earlier * (max_squared_distance + 1) + standing.squared_distance
  }

  earlier * 2 + if standing.grounds.has(last) { 0 } else { 1 }
}

pub proof fn exact_scores_follow_the_rules(priorities: [Criterion], a: Standing, b: Standing) {
  claim (exact_score(priorities, a) < exact_score(priorities, b)) == comes_first(priorities, a, b)
  claim (exact_score(priorities, a) == exact_score(priorities, b)) == ties(priorities, a, b)

  if priorities.size > 0 {
    exact_scores_follow_the_rules(priorities[..priorities.size - 1], a, b)
  }
}

// A score depends on which grounds a child has, and not on how they're listed.
pub proof fn equal_standings_score_alike(priorities: [Criterion], a: Standing, b: Standing) {
  require a.squared_distance == b.squared_distance
  require every ground: Ground { a.grounds.has(ground) == b.grounds.has(ground) }
  claim exact_score(priorities, a) == exact_score(priorities, b)
}
