import ./geometry { max_coordinate }
import ./plain { point }

expect distance(point(0, 0).at, point(3, -4).at) == 5
expect distance(point(0, 0).at, point(1, 1).at) == 1
expect distance(point(0, 0).at, point(2, 2).at) == 3

expect distance(
  point(-max_coordinate, -max_coordinate).at,
  point(max_coordinate, max_coordinate).at,
) == 2_828_427_124_746

// The line is 100 long.
fn rows(breaks: [Point], step: Step?) -> List<(Int, Point)> {
  var profile = Profile.new(Line { from: point(0, 0).at, to: point(60, 80).at }, step)
  var found = List<(Int, Point)>()
  for next in breaks {
    profile.add(next, row => found.push((row.distance, row.point)))
  }

  found
}

test "with no step, each break is a row" {
  expect rows([point(3, 4, 1), point(30, 40, 2)], none)
    == [(5, point(3, 4, 1)), (50, point(30, 40, 2))]
}

test "steps are counted from the line's start, and stay within the surface" {
  expect rows([point(3, 4, 0), point(30, 40, 90), point(54, 72, 10)], 25)
    == [(25, point(15, 20, 40)), (50, point(30, 40, 90)), (75, point(45, 60, 40))]
}

test "each step comes once, even where two breaks round to it" {
  expect rows([point(0, 0, 1), point(0, 0, 2), point(60, 80, 3), point(60, 80, 4)], 100)
    == [(0, point(0, 0, 1)), (100, point(60, 80, 3))]
}

expect rows([point(0, 0, 1), point(60, 80, 3)], Int.max_value()) == [(0, point(0, 0, 1))]
