import system { FakeDisk }
import ./fixtures { mesh_of, scattered }
import ./page { Damaged }
import ./plain { GridPoint, Near, on_grid, point }

with Fs, Disk, FileInfo, FileControl = FakeDisk.new()

test "heights match the plain model's" (survey: List<GridPoint>, targets: List<(Near, Near)>) {
  points = on_grid(survey, 3)
  var built = mesh_of(points)
  for (x, y) in targets.first_items(12) {
    at = Location { x, y }
    expect height_at(edit built, at) == plain.height(points, at)
  }
}

test "points on one line have heights between them, and nowhere else" {
  var built = mesh_of([point(0, 0, 0), point(8, 4, 100), point(4, 2, 10)])
  expect height_at(edit built, point(6, 3).at) == 55
  expect height_at(edit built, point(6, 2).at) is none
  expect height_at(edit built, point(10, 5).at) is none
}

test "a count of triangles that leads a walk astray is reported as damage" {
  var flat = mesh_of([point(0, 0), point(8, 4)])
  flat.summary.triangles = 1
  expect height_at(edit flat, point(4, 2).at) fails Damaged { .. }
  _ = take flat

  var built = mesh_of([point(0, 0), point(8, 0), point(0, 8)])
  built.summary.triangles = 0
  expect height_at(edit built, point(1, 1).at) fails Damaged { .. }
}

test "a survey of a plane gives that plane everywhere" {
  corners = [point(0, 0), point(999, 0), point(0, 999), point(999, 999)]
  plane = (scattered(1, 1000, 1000) + corners).map(p => point(p.at.x, p.at.y, 3 * p.at.x - p.at.y))
  var built = mesh_of(plane, 4)
  for target in scattered(2, 300, 1000) {
    expect height_at(edit built, target.at) == 3 * target.at.x - target.at.y
  }
}
