import system { FakeDisk }

with Fs, Disk, FileInfo, FileControl = FakeDisk.new()

fn point(x: Int, y: Int) -> Point { Point { at: Location { x, y }, height: 0 } }

fn open_new(cache_pages: Capacity) -> Mesh {
  create("model")
  Mesh.open("model", :read_write, cache_pages)
}

test "a triangle is saved, and is seen from any of its edges" {
  var writer = open_new(4)
  page = writer.add_page()
  first = writer.add_triangle(page, point(0, 0), point(1, 0), none)
  second = writer.add_triangle(page, point(1, 0), point(0, 0), none)
  writer.join(first, second)
  writer.join(first.next(), second.previous())
  writer.join(first.previous(), second.next())
  writer.summary.points = 2
  writer.commit()

  var reader = Mesh.open("model", :read_only, 4)
  expect reader.summary == Summary { points: 2 }
  expect reader.triangle(first.next()) == Triangle {
    a: point(1, 0),
    b: none,
    c: point(0, 0),
    ab: second.previous(),
    bc: second.next(),
    ca: second,
  }

  expect reader.triangle(Edge { ..first, slot: 2 }) fails Damaged { .. }
  expect reader.triangle(Edge { ..first, page: 2 }) fails Damaged { .. }
  expect reader.triangle(Edge { ..first, page: 0 }) fails Damaged { .. }
}

type Write =
  | add_page
  | add_triangle(u8, Corner, Corner, Corner)
  | set_corner(u8, Corner)
  | join(u8, u8)
  | reopen

type Writes = List<Write> where it.size <= record.slots_per_page  // so that no page overflows

// This is `reads_match`, which the proofs about the mesh take as their condition.
test "every read gives what was last written, through evictions and commits" (writes: Writes) {
  var mesh = open_new(1), corners = Map<Edge, Corner>(), twins = Map<Edge, Edge>()
  _ = mesh.add_page()
  for write in writes {
    edges = corners.keys()
    match write {
      :add_page => expect mesh.used_slots(mesh.add_page()) == 0
      :add_triangle(pick, a, b, c) => {
        edge = mesh.add_triangle(1 + Int(pick) % (mesh.page_count() - 1), a, b, c)
        (corners[edge], corners[edge.next()], corners[edge.previous()]) = (a, b, c)
      }
      :set_corner(pick, corner) => if not edges.is_empty() {
        edge = edges[Int(pick) % edges.size]
        mesh.set_corner(edge, corner)
        corners[edge] = corner
      }
      :join(pick, other_pick) => if not edges.is_empty() {
        (first, second) = (edges[Int(pick) % edges.size], edges[Int(other_pick) % edges.size])
        mesh.join(first, second)
        (twins[first], twins[second]) = (second, first)
      }
      :reopen => {
        mesh.commit()
        mesh = Mesh.open("model", :read_write, 1)
      }
    }
  }

  for edge, corner in corners {
    expect mesh.corner(edge) == corner and mesh.triangle(edge.next()).c == corner
  }

  for edge, twin in twins {
    expect mesh.twin(edge) == twin and mesh.triangle(edge).ab == twin
  }

  for page in 1..mesh.page_count() {
    expect mesh.triangles_in(page)
      == corners.keys().filter(edge => edge.page == page and edge.side == 0)
  }
}

// The triangles are in a ring, and each one's third edge is joined to itself.
test "a full page is cut across its longer direction, and its links follow" {
  var mesh = open_new(each(1, 4))
  page = mesh.add_page()
  ys = List.filled_by(64, i => i * 37 % 64)
  edges = ys.map(y => mesh.add_triangle(page, point(0, y), point(3, y), point(0, y + 3)))
  for index, edge in edges {
    mesh.join(edge, edges[(index + 1) % 64].next())
    mesh.join(edge.previous(), edge.previous())
  }

  var edge = mesh.make_room(edges[1])
  for index in 1..=64 {
    y = ys[index % 64]
    triangle = mesh.triangle(edge)
    expect triangle.a == point(0, y) and edge.page == (if y < 32 { 1 } else { 2 })
    expect mesh.twin(triangle.ab) == edge and triangle.ca == edge.previous()
    edge = triangle.ab.previous()
  }

  expect mesh.triangles_in(1).size == 32 and mesh.triangles_in(2).size == 32
  expect mesh.make_room(edge) == edge and mesh.page_count() == 3
}
