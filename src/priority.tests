const far_sibling = Standing { grounds: [:sibling], squared_distance: max_squared_distance }
const neighbor = Standing { grounds: [], squared_distance: 0 }

test "the order of the rules decides between a far sibling and a neighbor" {
  expect score([:sibling, :distance], far_sibling) < score([:sibling, :distance], neighbor)
  expect score([:distance, :sibling], neighbor) < score([:distance, :sibling], far_sibling)
}

test "a ground that the school doesn't list counts for nothing" {
  expect score([:in_care], far_sibling) == score([:in_care], neighbor)
}

test "the largest score fits" {
  expect score(Criterion.all, Standing { ..far_sibling, grounds: [] }) < 1 << 52
}

test "distance is measured in a straight line" {
  corner = Point { east: 0, north: 0 }
  expect squared_distance(Point { east: 7, north: 1 }, Point { east: 4, north: 5 }) == 25
  expect squared_distance(corner, Point { east: grid_size, north: grid_size })
    == max_squared_distance
}

expect json.try_decode<Priorities>(`["sibling","distance"]`) is not none
expect json.try_decode<Priorities>(`["sibling","distance","sibling"]`) is none
