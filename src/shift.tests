import system { FakeDisk }
import ./audit { audit }
import ./fixtures { circle, mesh_of, scattered, stored_points, stored_triangles }
import ./geometry { max_coordinate, max_height }
import ./plain { Corners, GridPoint, on_grid, point }
import ./remove { remove }

with Fs, Disk, FileInfo, FileControl = FakeDisk.new()

test "a point may end on a limit, and not a millimetre beyond" {
  sign = each(-1, 1)
  start = point(-sign * max_coordinate, sign, -sign * max_height)
  most = Offset {
    x: sign * 2 * max_coordinate,
    y: sign * (max_coordinate - 1),
    height: sign * 2 * max_height,
  }

  expect most.apply(start) == point(sign * max_coordinate, sign * max_coordinate, sign * max_height)
  for offset in [
    Offset { ..most, x: most.x + sign },
    Offset { ..most, y: most.y + sign },
    Offset { ..most, height: most.height + sign },
    Offset { ..most, y: sign * Int.max_value() },
  ] {
    expect offset.apply(start) fails OutOfRange { .. }
  }
}

test "a shifted mesh is the one that a search of all triples finds" (
  survey: List<GridPoint>,
  x: i8,
  y: i8,
  height: i16,
) {
  var built = mesh_of(on_grid(survey))
  shift_all(edit built, Offset { x, y, height })
  _ = audit(edit built)
  expected = plain.shifted(plain.distinct_points(on_grid(survey)), _ => true, x, y, height)
  expect stored_points(edit built) == expected
  expect stored_triangles(edit built) == plain.triangles(expected)
}

test "a mesh with ties and free pages can go to the limits and back, through a small cache" {
  survey = scattered(1, 900, 60)
  var built = mesh_of(survey + circle(), 2)
  for going in survey.filter(p => p.at.x < 50) { _ = remove(edit built, going.at) }
  expect built.summary.first_free is not none

  before = stored_triangles(edit built)
  far = max_coordinate - 1105
  for sign in [1, -1] {
    shift_all(edit built, Offset { x: sign * far, y: -sign * far, height: sign * 7 })
    _ = audit(edit built)
    expect (stored_triangles(edit built) == before) == (sign == -1)
  }
}

test "no point moves if any one of them can't" {
  survey = scattered(1, 200, 1000) + [point(each(-1, 500, 1000), 500, max_height)]
  var built = mesh_of(survey)
  before = stored_triangles(edit built)
  expect shift_all(edit built, Offset { x: 1, y: 1, height: 1 }) fails OutOfRange { .. }
  expect stored_triangles(edit built) == before
}

type Short = Int where -3 <= it <= 3

// On so small a grid, points often land on each other's places, and on points that stay.
test "after a reach is shifted, the mesh is the one that a search of all triples finds" (
  survey: List<GridPoint>,
  shifts: List<(Corners, Short, Short, i8)>,
) {
  var points = plain.distinct_points(on_grid(survey)), built = mesh_of(on_grid(survey))
  for (grid_corners, x, y, height) in shifts.first_items(3) {
    corners = on_grid(grid_corners)
    reach = Outline.new(corners.map(p => p.at))
    expect shift_within(edit built, reach, Offset { x, y, height }, "model", 512)
      == points.count(p => plain.is_within(corners, p))
    points = plain.shifted(points, p => plain.is_within(corners, p), x, y, height)
    _ = audit(edit built)
    expect stored_points(edit built) == points
    expect stored_triangles(edit built) == plain.triangles(points)
  }
}

test "each point of a reach in many pages moves once, even if it stays within the outline" {
  (x, y) = each((0, 0), (1, 0), (0, -1), (-17, 9), (500, 500))
  (survey, corners) = (scattered(1, 1500, 50), scattered(2, 7, 60))
  var built = mesh_of(survey, 8)
  reach = Outline.new(corners.map(p => p.at))
  expect shift_within(edit built, reach, Offset { x, y, height: 5 }, "model", 4096) > 100
  _ = audit(edit built)
  expect stored_points(edit built)
    == plain.shifted(plain.distinct_points(survey), p => plain.is_within(corners, p), x, y, 5)
}
