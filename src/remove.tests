import random
import system { FakeDisk }
import ./audit { audit }
import ./fixtures { circle, mesh_of, scattered, stored_points, stored_triangles }
import ./geometry { Point }
import ./insert { insert }
import ./page { Damaged }
import ./plain { GridPoint, on_grid, on_line, point }

with Fs, Disk, FileInfo, FileControl = FakeDisk.new()

// A removal picks one of the points that are there, or any location.
type Change = add(GridPoint) | remove_stored(u8) | remove_at(GridPoint)

test "after every change, the mesh is the one that a search of all triples finds" (
  survey: List<GridPoint>,
  changes: List<Change>,
) {
  var points = plain.distinct_points(on_grid(survey)), built = mesh_of(on_grid(survey))
  for change in changes {
    if change is :add(added) {
      insert(edit built, on_grid([added])[0])
      points = plain.distinct_points(points + on_grid([added]))
    } else {
      at = match change {
        :remove_stored(pick) if not points.is_empty() => points[Int(pick) % points.size].at
        :remove_at(place) => on_grid([place])[0].at
        else => continue
      }

      expect remove(edit built, at) == points.any(p => p.at == at)
      points.retain(p => p.at != at)
    }

    _ = audit(edit built)
    expect stored_points(edit built) == points
    expect stored_triangles(edit built) == plain.triangles(points)
  }
}

// The audit only passes the one Delaunay mesh that a set of points has.
fn expect_removal_in_order(survey: [Point], cache_pages: Int = 64) {
  var built = mesh_of(survey, cache_pages), left = plain.distinct_points(survey)
  for going in survey {
    expect remove(edit built, going.at) == left.any(p => p.at == going.at)
    left.retain(p => p.at != going.at)
    _ = audit(edit built)
    expect stored_points(edit built) == left
  }
}

test "points from the whole range can all be removed" (survey: List<Point>) {
  expect_removal_in_order(survey)
}

test "a line can be left behind, and can shrink from anywhere" (
  beside: List<GridPoint>,
  along: List<i8>,
  direction: GridPoint,
) {
  line = on_line(along.first_items(20), direction)
  expect_removal_in_order(on_grid(beside.first_items(3)) + line)
}

fn square_ring() -> List<Point> {
  List
    .filled_by(20, i => i - 10)
    .flat_map(n => [point(n, -10), point(10, n), point(-n, 10), point(-10, -n)])
}

// In most of these the first point has many neighbors, and it goes first.
test "awkward surveys can be taken apart, in any order" {
  var survey = match each(0..10) {
    0 => [point(0, 0)] + circle()
    1 => [point(300, -41)] + circle()
    2 => [point(0, 0)] + square_ring()
    3 => [point(0, -10)] + square_ring()
    4 => [point(50, 30)] + List.filled_by(100, i => point(i, 0))  // a base station by a transect
    5 => [point(0, 0)] + circle().filter(p => p.at.y >= 0)  // on a straight side
    6 => [point(5000, 3)] + List.filled_by(100, i => point(i / 25, i % 25))  // a mistyped location
    7 => [point(0, 900)] + List.filled_by(81, i => point(i - 40, (i - 40) * (i - 40)))
    8 => [point(0, 0)] + circle().map(p => point(p.at.x / 20, p.at.y / 23))
    else => scattered(1, 200, 14)
  }

  var rng = random.new(1)
  if each(false, true) { rng.shuffle(edit survey[1..]) }
  expect_removal_in_order(survey, 3)
}

test "an emptied mesh is built again in the pages that it had" {
  survey = scattered(1, 1000, 5000)
  var built = mesh_of(survey, 8)
  (pages, expected) = (built.page_count(), stored_triangles(edit built))
  for going in survey { _ = remove(edit built, going.at) }
  for coming in survey { insert(edit built, coming) }
  _ = audit(edit built)
  expect built.page_count() == pages and stored_triangles(edit built) == expected
}

test "a few points are found in a file that's mostly free pages, by reading few of them" {
  survey = scattered(3, 5000, 1_000_000)
  var built = mesh_of(survey, 1000)
  for going in survey[3..] { _ = remove(edit built, going.at) }
  built.commit()

  var reader = Mesh.open("model", :read_only, 1000)
  expect locate(edit reader, survey[0].at) is :at_point(_)
  expect reader.pages_read() <= 12
}

test "removing a point reads few of the pages" {
  survey = scattered(3, 5000, 1_000_000)
  mesh_of(survey, 1000).commit()
  for going in survey[..20] {
    var writer = Mesh.open("model", :read_write, 1000)
    expect remove(edit writer, going.at) and writer.pages_read() <= writer.page_count() / 6
  }
}

test "a ring that never closes, or a count that's too low, is reported as damage" {
  var built = mesh_of([point(0, 0), point(8, 0), point(0, 8)])
  if each(false, true) {
    spoke = built.twin(locate(edit built, point(0, 0).at).edge().previous())
    built.join(spoke.previous(), spoke)
  } else {
    built.summary.points = 2
  }

  expect remove(edit built, point(0, 0).at) fails Damaged { .. }
}
