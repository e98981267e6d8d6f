import codec
import system { FakeDisk }
import ./plain { point }

with Fs, Disk, FileInfo, FileControl = FakeDisk.new()

fn open_new(cache_pages: Capacity) -> Mesh {
  create("model")
  Mesh.open("model", :read_write, cache_pages)
}

test "a triangle is saved, and is seen from any of its edges" {
  var writer = open_new(4)
  page = writer.add_page()
  first = writer.add_triangle(page, point(0, 0), point(1, 0), none)
  second = writer.add_triangle(page, point(1, 0), point(0, 0), none)
  writer.join(first, second)
  writer.join(first.next(), second.previous())
  writer.join(first.previous(), second.next())
  writer.summary.points = 2
  writer.commit()

  var reader = Mesh.open("model", :read_only, 4)
  expect reader.summary == Summary { points: 2 }
  expect reader.triangle(first.next()) == Triangle {
    a: point(1, 0),
    b: none,
    c: point(0, 0),
    ab: second.previous(),
    bc: second.next(),
    ca: second,
  }

  expect reader.triangle(Edge { ..first, slot: 2 }) fails Damaged { .. }
  expect reader.triangle(Edge { ..first, page: 2 }) fails Damaged { .. }
  expect reader.triangle(Edge { ..first, page: 0 }) fails Damaged { .. }
}

test "a summary from before points could be removed has no free pages, and starts at page 1" {
  saved = codec.from_hex("83e7ab4fb253db0082ad42ff6e828badf8b219e80319d00719b80b01")
  expect bytes.try_decode<Summary>(saved else panic("it's hex")) == Summary {
    points: 1,
    only_point: Point { at: Location { x: 1000, y: 2000 }, height: 3000 },
    start_page: 1,
    first_free: none,
  }
}

type Write =
  | add_page
  | add_triangle(u8, Corner, Corner, Corner)
  | set_corner(u8, Corner)
  | join(u8, u8)
  | remove_triangle(u8)
  | reopen

type Writes = List<Write> where it.size <= record.slots_per_page  // so that no page overflows

// This is `reads_match`, which the proofs about the mesh take as their condition.
test "every read gives what was last written, through evictions and commits" (writes: Writes) {
  var mesh = open_new(1), corners = Map<Edge, Corner>(), twins = Map<Edge, Edge>()
  var pages: List<PageNumber> = [mesh.add_page()]  // those that aren't free
  for write in writes {
    edges = corners.keys()
    match write {
      :add_page => {
        page = mesh.add_page()
        expect mesh.used_slots(page) == 0 and not pages.has(page)
        pages.push(page)
      }
      :add_triangle(pick, a, b, c) => {
        if pages.is_empty() { pages.push(mesh.add_page()) }
        edge = mesh.add_triangle(pages[Int(pick) % pages.size], a, b, c)
        (corners[edge], corners[edge.next()], corners[edge.previous()]) = (a, b, c)
      }
      :set_corner(pick, corner) => if not edges.is_empty() {
        edge = edges[Int(pick) % edges.size]
        mesh.set_corner(edge, corner)
        corners[edge] = corner
      }
      :join(pick, other_pick) => if not edges.is_empty() {
        (first, second) = (edges[Int(pick) % edges.size], edges[Int(other_pick) % edges.size])
        mesh.join(first, second)
        (twins[first], twins[second]) = (second, first)
      }
      :remove_triangle(pick) => if not edges.is_empty() {
        gone = edges[Int(pick) % edges.size]
        mesh.remove_triangle(gone)
        for edge in [gone, gone.next(), gone.previous()] {
          _ = corners.swap_remove(edge)
          _ = twins.swap_remove(edge)
        }

        if corners.all((edge, _) => edge.page != gone.page) {
          pages.retain(page => page != gone.page)
        }
      }
      :reopen => {
        mesh.commit()
        mesh = Mesh.open("model", :read_write, 1)
      }
    }
  }

  for edge, corner in corners {
    expect mesh.corner(edge) == corner and mesh.triangle(edge.next()).c == corner
  }

  for edge, twin in twins {
    expect mesh.twin(edge) == twin and mesh.triangle(edge).ab == twin
  }

  for page in 1..mesh.page_count() {
    expect mesh.triangles_in(page)
      == corners.keys()
        .filter(edge => edge.page == page and edge.side == 0)
        .sorted_by(edge => edge.slot)
  }
}

test "emptied pages are used again, even after a commit, before the file grows" {
  var mesh = open_new(1)
  edges = List.filled_by(3, _ => mesh.add_triangle(mesh.add_page(), point(0, 0), point(1, 0), none))
  _ = mesh.add_triangle(2, point(1, 0), point(0, 0), none)
  for edge in edges { mesh.remove_triangle(edge) }
  mesh.commit()

  mesh = Mesh.open("model", :read_write, 1)
  expect List.filled_by(3, _ => mesh.add_page()) == [3, 1, 4]
}

// The triangles are in a ring, and each one's third edge is joined to itself.
test "a full page is cut across its longer direction, and its links follow" {
  var mesh = open_new(each(1, 4))
  page = mesh.add_page()
  ys = List.filled_by(64, i => i * 37 % 64)
  edges = ys.map(y => mesh.add_triangle(page, point(0, y), point(3, y), point(0, y + 3)))
  for index, edge in edges {
    mesh.join(edge, edges[(index + 1) % 64].next())
    mesh.join(edge.previous(), edge.previous())
  }

  var edge = mesh.make_room(edges[1])
  for index in 1..=64 {
    y = ys[index % 64]
    triangle = mesh.triangle(edge)
    expect triangle.a == point(0, y) and edge.page == (if y < 32 { 1 } else { 2 })
    expect mesh.twin(triangle.ab) == edge and triangle.ca == edge.previous()
    edge = triangle.ab.previous()
  }

  expect mesh.triangles_in(1).size == 32 and mesh.triangles_in(2).size == 32
  expect mesh.make_room(edge) == edge and mesh.page_count() == 3
}
