fn at(x: Coordinate, y: Coordinate) -> Location { Location { x, y } }

const far = max_coordinate

test "a turn is exact across the whole range" {
  expect turn(at(-far, -far), at(far, far), at(1, 1)) == 0
  expect turn(at(-far, -far), at(far, far - 1), at(far - 1, far - 2)) == -1
  expect turn(at(-far, -far), at(far, -far), at(far, far)) == 4 * i128(far) * far
}

test "one millimetre decides a flip, on circles of every size" {
  radius = each(5, (1 << 29) - 1, 1 << 29, 1 << 30, far - 1)
  (west, east, north) = (at(-radius, 0), at(radius, 0), at(0, radius))
  expect should_flip(west, east, north, at(0, 1 - radius))
  expect not should_flip(west, east, north, at(0, -1 - radius))
}

test "a square's diagonal avoids its last corner" {
  expect should_flip(at(0, 0), at(1, 1), at(0, 1), at(1, 0))
  expect not should_flip(at(0, 1), at(1, 0), at(1, 1), at(0, 0))
}
