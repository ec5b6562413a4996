import ./sample { child_id, Sample, school_id }

// The proofs cover deferred acceptance and the scores. This covers what's put in and read back.
test "in any district, no school is overfilled and no child is wrongly turned away" (
  district: Sample,
) {
  placed = work_out(district.stored())
  school_of = Map.of_pairs(placed)
  expect school_of.size == placed.size

  intakes = List.filled_by(3, school => {
    List
      .filled_by(7, child => child)
      .filter(child => school_of.get(child_id(child)) == some(school_id(school)))
  })

  for school, intake in intakes { expect intake.size <= district.schools[school].capacity }
  for child, application in district.children {
    got = application.ranking.find_where(school => intakes[school].has(child))
    expect school_of.has(child_id(child)) == (got is not none)
    for preferred in application.ranking[..got else application.ranking.size] {
      expect intakes[preferred].size == district.schools[preferred].capacity
      expect intakes[preferred].all(other => district.has_priority(preferred, other, child))
    }
  }
}
