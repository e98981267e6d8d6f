import system { FakeDisk }
import ./fixtures { scattered }
import ./plain { GridPoint, on_grid }

with Fs, Disk, FileInfo, FileControl = FakeDisk.new()

type RunLength = Int where 1 <= it <= 12

fn expect_sorted(survey: [Point], run_length: Int) {
  io.make_folders("scratch")
  direction = each(Direction.all)
  var sorter = Sorter.new("scratch", run_length * sorting_size, direction)
  for point in survey { sorter.add(point) }
  expect sorter.count == survey.size
  sorted = sorter.finish()
  for _ in 0..2 {
    var visited = List<Point>()
    sorted.each_point(point => visited.push(point))
    if direction == :removing { visited.reverse() }
    expect visited == plain.distinct_points(survey).sorted_by(point => order.rank(point.at))
  }

  expect io.list_names("scratch").is_empty()
}

test "points come out by rank, however many runs there are" (
  survey: List<Point>,
  run_length: RunLength,
) {
  expect_sorted(survey, run_length)
}

// Inserting a repeat costs as much as the point has neighbors. With each location once, that adds
// up to no more than the size of the mesh, whatever its shape.
test "each location comes out once, with its last height" (
  survey: List<GridPoint>,
  run_length: RunLength,
) {
  expect_sorted(on_grid(survey), run_length)
}

test "runs that are too many to merge at once are merged in stages" {
  // With room for 4 points, two runs are merged at a time. Some of these fill each stage exactly.
  expect_sorted(scattered(1, each(8, 9, 16, 17, 5000), 100), 4)
}

test "runs that are longer than a write are merged" {
  expect_sorted(scattered(1, 12_000, 100), 5000)
}
