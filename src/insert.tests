import system { FakeDisk }
import ./fixtures { mesh_of, scattered, stored_triangles }
import ./geometry { max_coordinate }
import ./plain { GridPoint, on_grid, on_line, point }

with Fs, Disk, FileInfo, FileControl = FakeDisk.new()

fn expect_plain_mesh(survey: [Point], cache_pages: Int = 64) {
  var built = mesh_of(survey, cache_pages)
  expected = plain.triangles(survey)
  expect stored_triangles(edit built) == expected
  expect built.summary.triangles == expected.size
  expect built.summary.points == plain.distinct_points(survey).size
}

test "the mesh is the one that a search of all triples finds" (survey: List<GridPoint>) {
  expect_plain_mesh(on_grid(survey))
}

test "a survey may begin with any number of points on one line" (
  along: List<i8>,
  direction: GridPoint,
  rest: List<GridPoint>,
) {
  line = on_line(along.first_items(20), direction)
  expect_plain_mesh(line + on_grid(rest.first_items(5)))
}

test "a mesh of several pages is the same, even with one page of memory" {
  expect_plain_mesh(scattered(1, 90, each(12, 2000)), each(1, 64))
}

// Moving and enlarging the points doesn't change which triangles they make.
test "ties are decided exactly at the ends of the range" (survey: List<GridPoint>) {
  var built = mesh_of(on_grid(survey).map(p => enlarged(p)))
  expected = plain.triangles(on_grid(survey))
  expect stored_triangles(edit built)
    == expected.map(t => [enlarged(t[0]), enlarged(t[1]), enlarged(t[2])])
}

fn enlarged(p: Point) -> Point {
  spacing = 2 * max_coordinate / 5 - 1
  point(p.at.x * spacing - max_coordinate, p.at.y * spacing - max_coordinate + 5, p.height)
}

test "links that go round in a circle are reported as damage, and don't hang an insertion" {
  var built = mesh_of([point(0, 0), point(8, 0), point(0, 8)])
  start = locate(edit built, point(0, 0).at).edge()
  if each(false, true) {
    // The second spoke around the origin leads to itself.
    spoke = built.twin(start.previous())
    built.join(spoke.previous(), spoke)
    expect insert(edit built, point(0, 0, 5)) fails Damaged { problem }
      and problem.ends_with("is in a ring that never closes")
  } else {
    built.join(start.next(), start.next())
    expect insert(edit built, point(9, 9)) fails Damaged { problem }
      and problem.ends_with("starts a walk that never ends")
  }
}

test "most neighbors share a page, even if the points come in no order" {
  var built = mesh_of(scattered(2, 5000, 1_000_000), 1000), links = 0, local_links = 0
  for page in 1..built.page_count() {
    for edge in built.triangles_in(page) {
      triangle = built.triangle(edge)
      links += 3
      local_links += [triangle.ab, triangle.bc, triangle.ca].count(twin => twin.page == page)
    }
  }

  expect 100 * local_links >= 70 * links
}

test "finding a point reads few of the pages" {
  survey = scattered(3, 5000, 1_000_000)
  mesh_of(survey, 1000).commit()
  for target in survey[..20] {
    var reader = Mesh.open("model", :read_only, 1000)
    expect locate(edit reader, target.at) is :at_point(edge) and reader.corner(edge) == target
    expect reader.pages_read() <= reader.page_count() / 6
  }
}
