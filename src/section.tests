import system { FakeDisk }
import ./fixtures { mesh_of, scattered }
import ./geometry { max_coordinate }
import ./plain { GridPoint, on_grid, point }

with Fs, Disk, FileInfo, FileControl = FakeDisk.new()

type Near = Int where -2 <= it <= 12

fn breaks(edit built: Mesh, from: Location, to: Location) -> List<Point> {
  var found = List<Point>()
  each_break(edit built, Line { from, to }, (edit _, point) => found.push(point))
  found
}

test "sections match the plain model's" (survey: List<GridPoint>, ends: List<(Near, Near)>) {
  points = on_grid(survey, 2)
  var built = mesh_of(points)
  for index in 1..min(ends.size, 6) {
    from = Location { x: ends[index - 1].0, y: ends[index - 1].1 }
    to = Location { x: ends[index].0, y: ends[index].1 }
    expect breaks(edit built, from, to) == plain.section(points, from, to)
  }
}

// Between them, these start and end at every kind of place, and run along edges and the boundary.
test "every line across a few small models matches the plain model's" {
  points: List<Point> = match each(0..5) {
    0 => [point(2, 2, 7)]
    1 => [point(1, 1, 10), point(3, 3, 30), point(4, 4, 20)]
    2 => [point(2, 1, 10), point(2, 3, 30)]
    3 => [point(1, 1, 10), point(4, 1, 50), point(1, 4, 90)]
    else => [
      point(0, 1, 1),
      point(2, 1, 50),
      point(4, 1, 9),
      point(2, 3, 70),
      point(2, 5, 3),
      point(4, 3, 0),
    ]
  }

  var built = mesh_of(points)
  places = List.filled_by(36, i => Location { x: i / 6, y: i % 6 })
  for from in places {
    for to in places {
      expect breaks(edit built, from, to) == plain.section(points, from, to)
    }
  }
}

test "a section crosses pages" {
  points = scattered(1, 70, 1000)
  var built = mesh_of(points, 1)
  (from, to) = (point(-50, 100).at, point(900, 800).at)
  expect breaks(edit built, from, to) == plain.section(points, from, to)
}

test "a section across the whole range doesn't overflow" {
  far = max_coordinate
  var built =
    mesh_of([point(-far, -far), point(far, -far, 8), point(far, far), point(-far, far, 2)])
  expect breaks(edit built, point(-far, -far).at, point(far, far).at)
    == [point(-far, -far), point(0, 0, 5), point(far, far)]
}
