import random
import system { FakeDisk }
import ./fixtures { circle, mesh_of, scattered, stored_triangles }
import ./geometry { Point }
import ./insert { insert }
import ./plain { GridPoint, on_grid, point }
import ./walk

with Fs, Disk, FileInfo, FileControl = FakeDisk.new()

fn verdict(edit built: Mesh) -> Text {
  _ = audit(edit built) catch Damaged { problem } { return problem }
  "sound"
}

test "the mesh is sound after every insertion" (survey: List<GridPoint>) {
  var built = mesh_of([])
  expect verdict(edit built) == "sound"
  for next in on_grid(survey) {
    insert(edit built, next)
    expect verdict(edit built) == "sound"
  }
}

test "points from the whole range make a sound mesh" (survey: List<Point>) {
  var built = mesh_of(survey)
  expect verdict(edit built) == "sound"
}

test "awkward surveys make sound meshes, in any order" {
  var survey = match each(0..5) {
    0 => List.filled_by(400, i => point(i / 20, i % 20))           // a grid
    1 => List.filled_by(200, i => point(i % 100, i / 100 * 1000))  // two transects
    2 => List.filled_by(300, i => point(i, i * i))                 // all on the boundary
    3 => List.filled_by(300, i => point(3 * i, 2 * i)) + [point(5, 0), point(0, 5)]
    else => scattered(1, 1500, 30)  // mostly repeats
  }

  var rng = random.new(1)
  if each(false, true) { rng.shuffle(edit survey) }
  var built = mesh_of(survey, 8)
  expect verdict(edit built) == "sound"
  expect built.summary.points == plain.distinct_points(survey).size
}

// Every flip here is a tie, until the middle comes and takes all the others as its neighbors.
test "points on one circle make one mesh, in any order" {
  var survey = circle(), rng = random.new(each(0..6))
  expect survey.size == 108
  var in_order = mesh_of(survey)
  expected = stored_triangles(edit in_order)
  _ = take in_order

  rng.shuffle(edit survey)
  var built = mesh_of(survey)
  expect verdict(edit built) == "sound" and stored_triangles(edit built) == expected

  insert(edit built, point(0, 0))
  expect verdict(edit built) == "sound"
  expect stored_triangles(edit built).all(corners => corners.has(point(0, 0)))
}

// A square with a point in the middle.
fn pyramid() -> Mesh {
  mesh_of([point(0, 0), point(100, 0), point(100, 100), point(0, 100), point(50, 50)])
}

fn move_point(edit built: Mesh, from: Point, to: Point) {
  scan.each_edge(edit built, (edit scanned, edge, triangle) => {
    if triangle.a == from { scanned.set_corner(edge, to) }
  })
}

test "a link that only goes one way is found" {
  var built = pyramid()
  edges = built.triangles_in(1)
  built.join(built.twin(edges[0]), edges[1].next())
  expect verdict(edit built) == "triangle 0 of page 1 has a neighbor that doesn't link back"
}

test "a copy of a point with an old height is found" {
  var built = pyramid()
  edge = walk.locate(edit built, point(50, 50).at).edge()
  built.set_corner(edge, point(50, 50, 1))
  expect verdict(edit built).ends_with("disagrees with its neighbor about a corner")
}

test "a fold is found" {
  var built = mesh_of([point(0, 0), point(100, 0), point(50, 50)])
  move_point(edit built, point(50, 50), point(50, 0))
  expect verdict(edit built).ends_with("is folded over, or has no area")
}

test "a dent in the boundary is found" {
  var built = mesh_of([point(0, 0), point(100, 0), point(50, 0), point(50, 50)])
  move_point(edit built, point(50, 0), point(50, 1))
  expect verdict(edit built).ends_with("is at a dent in the boundary")
}

test "a point inside a circle is found" {
  var built = mesh_of([point(0, 0), point(100, 0), point(0, 100), point(101, 101)])
  move_point(edit built, point(101, 101), point(99, 99))
  expect verdict(edit built).ends_with("has a point inside its circle")
}

test "a second surface on top of the first is found" {
  var built = pyramid()
  page = built.add_page()
  for first in built.triangles_in(1) {
    triangle = built.triangle(first)
    _ = built.add_triangle(page, triangle.a, triangle.b, triangle.c)
    for edge in [first, first.next(), first.previous()] {
      built.join(Edge { ..edge, page }, Edge { ..built.twin(edge), page })
    }
  }

  expect verdict(edit built) == "the boundary isn't one convex ring"
}

test "wrong counts are found" {
  var built = pyramid()
  if each(false, true) { built.summary.points += 1 } else { built.summary.triangles += 1 }
  expect verdict(edit built) == "the counts of points and triangles are wrong"
}

// Adds a page, and puts it on the list of free ones.
fn add_free_page(edit built: Mesh) -> Edge {
  edge = built.add_triangle(built.add_page(), point(0, 0), point(1, 0), none)
  built.remove_triangle(edge)
  edge
}

test "a list of free pages that misses one, loops or has one that's in use is found" {
  var built = pyramid()
  freed = add_free_page(edit built)
  expect verdict(edit built) == "sound"

  built.remove_triangle(freed)
  expect verdict(edit built) == "the list of free pages is wrong"
  built.summary.first_free = none
  expect verdict(edit built) == "the list of free pages is wrong"
  built.summary.first_free = 1
  expect verdict(edit built) == "page 1 is listed as free, but isn't"
}

test "a start page that's empty or missing is found" {
  var built = pyramid()
  built.summary.start_page = add_free_page(edit built).page
  expect verdict(edit built) == "the page that walks start from has no triangles"
  built.summary.start_page = 3
  expect verdict(edit built) == "page 3 is missing"
}
