// Moves points by a constant amount.
import ./flip { needs_flip }
import ./geometry { Coordinate, Height, Location, Point }
import ./insert { insert }
import ./mesh { Mesh, Summary }
import ./outline { Outline }
import ./page { PageNumber }
import ./record { Corner, Edge, has_slot, slots_per_page }
import ./remove { remove }
import ./scan
import ./sorter { Sorter }
import ./soundness { Records }

// What's added to each point, in millimetres.
pub data Offset { x: Int, y: Int, height: Int }

// A point would end up beyond the limits.
pub data OutOfRange { point: Point }

pub fn Offset.apply(self, point: Point) -> Point {
  claim never panics
  claim if succeeds { @moves(point, result) }
  claim succeeds
    == ((point.at.x + @x).abs() <= 1_000_000_000_000
      and (point.at.y + @y).abs() <= 1_000_000_000_000
      and (point.height + @height).abs() <= 1_000_000_000)

  if Coordinate.of(i128(point.at.x) + @x) is some(x)
      and Coordinate.of(i128(point.at.y) + @y) is some(y)
      and Height.of(i128(point.height) + @height) is some(height) {
    return Point { at: Location { x, y }, height }
  }

  fail OutOfRange { point }
}

spec fn Offset.moves(self, was: Corner, now: Corner) -> Bool {
  match (was, now) {
    (some(from), some(to)) =>
      to.at.x == from.at.x + @x and to.at.y == from.at.y + @y and to.height == from.height + @height
    (none, none) => true
    else => false
  }
}

// Every corner has moved by the offset, once, and no triangle or link has changed otherwise.
spec fn Offset.moves_all(self, was: Records, now: Records) -> Bool {
  now.has_slots_of(was) and now.has_twins_of(was) and every edge: Edge {
    if was.has(edge) { @moves(was.corner(edge), now.corner(edge)) }
  }
}

// Moves every point where it's stored. No triangle changes its shape, so none needs flipping.
pub fn shift_all(edit mesh: Mesh, offset: Offset) {
  spec was = old mesh.records
  claim if succeeds and mesh.reads_match { offset.moves_all(was, mesh.records) }
  claim if succeeds and mesh.reads_match and was.is_sound() { mesh.records.is_sound() }
  claim if succeeds {
    offset.moves(old mesh.summary.only_point, mesh.summary.only_point)
      and mesh.summary == Summary { ..old mesh.summary, only_point: mesh.summary.only_point }
  }

  // Trying every point first saves writing pages that a refusal would have to put back.
  scan.each_point(edit mesh, point => { _ = offset.apply(point) })

  for page in 1..mesh.page_count() {
    invariant if mesh.reads_match {
      mesh.records.has_slots_of(was) and mesh.records.has_twins_of(was) and every edge: Edge {
        if was.has(edge) and edge.page < page {
          offset.moves(was.corner(edge), mesh.records.corner(edge))
        } else {
          mesh.records.corner(edge) == was.corner(edge)
        }
      }
    }

    shift_page(edit mesh, page, offset)
  }

  proof if mesh.reads_match and was.is_sound() { shift_keeps_sound(offset, was, mesh.records) }
  if mesh.summary.only_point is some(point) { mesh.summary.only_point = offset.apply(point) }
}

// The page's first `count` corners have moved, and nothing else has changed.
spec fn Offset.moves_part(self, page: PageNumber, count: Int, was: Records, now: Records) -> Bool {
  now.has_slots_of(was) and now.has_twins_of(was) and every edge: Edge {
    if was.has(edge) and edge.page == page and 3 * edge.slot + edge.side < count {
      @moves(was.corner(edge), now.corner(edge))
    } else {
      now.corner(edge) == was.corner(edge)
    }
  }
}

fn shift_page(edit mesh: Mesh, page: PageNumber, offset: Offset) {
  spec was = old mesh.records
  claim if succeeds and mesh.reads_match {
    offset.moves_part(page, 3 * slots_per_page, was, mesh.records)
  }

  claim mesh.summary == old mesh.summary
  claim old mesh.reads_match or not mesh.reads_match

  used = mesh.used_slots(page)
  for index in 0..3 * slots_per_page {
    invariant if mesh.reads_match {
      used == was.used_slots(page) and offset.moves_part(page, index, was, mesh.records)
    }

    edge = Edge { page, slot: index / 3, side: index % 3 }
    if has_slot(used, edge.slot) and mesh.corner(edge) is some(point) {
      mesh.set_corner(edge, offset.apply(point))
    }
  }
}

proof fn shift_keeps_sound(offset: Offset, was: Records, now: Records) {
  require was.is_sound(), offset.moves_all(was, now)

  claim now.is_sound()
}

// The flip test gives the same answer after a shift, ties included, so a Delaunay mesh stays one.
pub proof fn shift_needs_no_flip(offset: Offset, was: [Corner; 4], now: [Corner; 4]) {
  require every index in 0..4 { offset.moves(was[index], now[index]) }

  claim needs_flip(now[0], now[1], now[2], now[3]) == needs_flip(was[0], was[1], was[2], was[3])
}

// Shifting back leaves every triangle in its record, with the corners and the links that it had.
pub proof fn shift_back_restores(
  there: Offset,
  back: Offset,
  was: Records,
  away: Records,
  now: Records,
) {
  require back.x == -there.x, back.y == -there.y, back.height == -there.height
  require there.moves_all(was, away), back.moves_all(away, now)

  claim now.has_slots_of(was) and now.has_twins_of(was) and every edge: Edge {
    if was.has(edge) { now.corner(edge) == was.corner(edge) }
  }
}

// Moves the points within the outline, and returns their number. Each of two sorters gets
// `sorting_bytes`, and may make a file in `folder`.
//
// Dragging their corners could fold triangles, so the points are removed and inserted again. All of
// them leave before any arrives, since one may be going to where another is now.
pub fn shift_within(
  edit mesh: Mesh,
  reach: Outline,
  offset: Offset,
  folder: Path,
  sorting_bytes: Int,
) -> Int {
  spec was = old mesh.records
  claim if succeeds and mesh.reads_match and was.is_sound() { mesh.records.is_sound() }

  // A refusal comes before anything has changed.
  claim if fails OutOfRange(_) {
    identical(mesh.records, was) and mesh.summary == old mesh.summary
  }

  var leaving = Sorter.new(folder, sorting_bytes, :removing)
  var arriving = Sorter.new(folder, sorting_bytes, :inserting)
  scan.each_point_within(edit mesh, reach, point => {
    moved = offset.apply(point)
    arriving.add(moved)

    // Where only the height changes, inserting is enough.
    if moved.at != point.at { leaving.add(point) }
  })

  count = arriving.count
  leaving.finish().each_point(point => {
    invariant if mesh.reads_match and was.is_sound() { mesh.records.is_sound() }

    _ = remove(edit mesh, point.at)
  })

  arriving.finish().each_point(point => {
    invariant if mesh.reads_match and was.is_sound() { mesh.records.is_sound() }

    insert(edit mesh, point)
  })

  count
}
