import system { FakeDisk }
import ./fixtures { mesh_of, scattered }
import ./outline { batch_size }
import ./plain { GridPoint, key, on_grid, on_line }

with Fs, Disk, FileInfo, FileControl = FakeDisk.new()

fn expect_each_point_once(survey: [Point]) {
  var built = mesh_of(survey), points = List<Point>()
  each_point(edit built, found => points.push(found))
  expect points.sorted_by(p => key(p)) == plain.distinct_points(survey)
}

test "each location is listed once, with its latest height" (survey: List<GridPoint>) {
  expect_each_point_once(on_grid(survey))
}

test "points on one line are listed" (along: List<i8>, direction: GridPoint) {
  expect_each_point_once(on_line(along, direction))
}

test "points in many pages are listed" { expect_each_point_once(scattered(1, 2000, 50)) }

test "the points within an outline are listed in the same order, across batches" {
  corners = scattered(1, 9, 1000)
  var built = mesh_of(scattered(2, 2 * batch_size + 500, 1000), 1000)
  var expected = List<Point>(), found = List<Point>()
  each_point(edit built, p => {
    if plain.is_within(corners, p) { expected.push(p) }
  })

  each_point_within(edit built, Outline.new(corners.map(p => p.at)), p => found.push(p))
  expect found == expected and found.size > 100
}

test "each triangle is listed once" (survey: List<GridPoint>) {
  var built = mesh_of(on_grid(survey)), found = List<[Point; 3]>()
  each_triangle(edit built, (a, b, c) => found.push([a, b, c]))
  expect found.sorted_by(t => (key(t[0]), key(t[1]))) == plain.triangles(on_grid(survey))
}
