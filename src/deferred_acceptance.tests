// The spec's words, step by step: in each round, every unplaced child applies to their top
// remaining choice, and each school holds its best applicants so far and rejects the rest.
fn in_rounds(capacities: [Size], rankings: [List<Choice>]) -> List<Choice?> {
  var rejections = List.filled(rankings.size, Size(0))
  loop {
    var rejected = List<Int>()
    for school, capacity in capacities {
      var applicants = List<(Int, Int)>()
      for child, ranking in rankings {
        if ranking.get(rejections[child]) is some(choice) and choice.school == school {
          applicants.push((choice.score, child))
        }
      }

      for position, (_, child) in applicants.sorted() {
        if position >= capacity { rejected.push(child) }
      }
    }

    if rejected.is_empty() {
      return List.filled_by(rankings.size, child => rankings[child].get(rejections[child]))
    }

    for child in rejected { rejections[child] += 1 }
  }
}

// Few values, so that schools fill up and scores tie.
type Few = Int where 0 <= it <= 3

test "it gives the same result as applying in rounds" (seats: [Few; 4], lists: [List<(Few, Few)>]) {
  capacities = seats.map(count => Size(count))
  rankings = lists.map(list => list.map(((school, score)) => Choice { school, score }))
  expect run(capacities, rankings) == in_rounds(capacities, rankings)
}

fn ranking_of(choices: [(Size, Int)]) -> List<Choice> {
  choices.map(((school, score)) => Choice { school, score })
}

fn schools_for(capacities: [Size], rankings: [List<Choice>]) -> List<Size?> {
  run(capacities, rankings).map(place => place?.school)
}

test "a rejected child can take the seat of one who was only being held" {
  rankings = [ranking_of([(1, 5)]), ranking_of([(0, 1)]), ranking_of([(0, 2), (1, 4)])]
  expect schools_for([1, 1], rankings) == [none, 0, 1]
}

test "of two fair results, it gives the one that the families prefer" {
  rankings = [ranking_of([(0, 9), (1, 1)]), ranking_of([(1, 9), (0, 1)])]
  expect schools_for([1, 1], rankings) == [0, 1]
}

test "a tie goes to the earlier child, and a school with no seats takes nobody" {
  ranking = ranking_of([(0, 7), (1, 7)])
  expect schools_for([0, 1], [ranking, ranking, []]) == [1, none, none]
  expect run([], []).is_empty()
}
