import ./geometry { max_coordinate, max_height }
import ./plain { point }

test "a half goes to the even millimetre" {
  expect height_on_edge(point(0, 0, 0), point(2, 2, 1), point(1, 1).at) == 0
  expect height_on_edge(point(0, 0, 1), point(2, 2, 2), point(1, 1).at) == 2
  expect height_on_edge(point(0, 0, -1), point(2, 2, -2), point(1, 1).at) == -2
}

test "the largest triangle doesn't overflow" {
  (far, high) = (max_coordinate, max_height)
  (a, b, c) = (point(-far, -far, high), point(far, -far, high), point(far, far, -high))
  expect height_in_triangle(a, b, c, point(far / 2, -far / 2).at) == high / 2
  longest = turn(a.at, b.at, c.at)
  expect point_between(b, longest, c, longest) == point(far, 0, 0)
}
