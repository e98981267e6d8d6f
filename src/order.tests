import ./geometry

fn along_curve(at: Location) -> Rank {
  (coarse, fine) = rank(at)
  (coarse % (1 << (2 * half_bits)), fine)
}

test "the curve goes through a square one step at a time" {
  corner = each(0, 5 << half_bits, 1 << 40) - max_coordinate
  cells = List.filled_by(1024, i => Location { x: corner + i / 32, y: corner + i % 32 })
  path = cells.sorted_by(at => along_curve(at))
  for i in 1..path.size { expect geometry.squared_distance(path[i - 1], path[i]) == 1 }
}

test "different locations have different ranks" (a: Location, b: Location) {
  expect (rank(a) == rank(b)) == (a == b)
}

test "each round of a grid is about eight times the one before" {
  rounds = List.filled_by(40_000, i => round(i / 200 * 1000, i % 200 * 1000))
  expect 34_500 < rounds.count(r => r == last_round) < 35_500
  expect 4100 < rounds.count(r => r == last_round - 1) < 4650
}
