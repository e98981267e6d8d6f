fn at(x: Coordinate, y: Coordinate) -> Location { Location { x, y } }

const far = max_coordinate

test "a turn is exact across the whole range" {
  expect turn(at(-far, -far), at(far, far), at(1, 1)) == 0
  expect turn(at(-far, -far), at(far, far - 1), at(far - 1, far - 2)) == -1
  expect turn(at(-far, -far), at(far, -far), at(far, far)) == 4 * i128(far) * far
}

test "one millimetre decides a flip, even on the largest circle" {
  (west, east, north) = (at(1 - far, 0), at(far - 1, 0), at(0, far - 1))
  expect should_flip(west, east, north, at(0, 2 - far))
  expect not should_flip(west, east, north, at(0, -far))
}

test "a square's diagonal avoids its last corner" {
  expect should_flip(at(0, 0), at(1, 1), at(0, 1), at(1, 0))
  expect not should_flip(at(0, 1), at(1, 0), at(1, 1), at(0, 0))
}
