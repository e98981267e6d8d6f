// Moves points by a constant amount.
import ./geometry { Coordinate, Height, Location, Point }
import ./insert { insert }
import ./mesh { Mesh }
import ./outline { Outline }
import ./remove { remove }
import ./scan
import ./sorter { Sorter }

// What's added to each point, in millimetres.
pub data Offset { x: Int, y: Int, height: Int }

// A point would end up beyond the limits.
pub data OutOfRange { point: Point }

pub fn Offset.apply(self, point: Point) -> Point {
  if Coordinate.of(i128(point.at.x) + @x) is some(x)
      and Coordinate.of(i128(point.at.y) + @y) is some(y)
      and Height.of(i128(point.height) + @height) is some(height) {
    return Point { at: Location { x, y }, height }
  }

  fail OutOfRange { point }
}

// Moves every point where it's stored. No triangle changes its shape, so none needs flipping.
pub fn shift_all(edit mesh: Mesh, offset: Offset) {
  claim if succeeds and mesh.reads_match and (old mesh.records).is_sound() {
    mesh.records.is_sound()
  }

  // Trying every point first saves writing pages that a refusal would have to put back.
  scan.each_point(edit mesh, point => { _ = offset.apply(point) })

  if mesh.summary.only_point is some(point) { mesh.summary.only_point = offset.apply(point) }
  for page in 1..mesh.page_count() {
    for first in mesh.triangles_in(page) {
      for edge in [first, first.next(), first.previous()] {
        if mesh.corner(edge) is some(point) { mesh.set_corner(edge, offset.apply(point)) }
      }
    }
  }
}

// Moves the points within the outline, and returns their number. Each of two sorters gets
// `sorting_bytes`, and may make a file in `folder`.
//
// Dragging their corners could fold triangles, so the points are removed and inserted again. All of
// them leave before any arrives, since one may be going to where another is now.
pub fn shift_within(
  edit mesh: Mesh,
  reach: Outline,
  offset: Offset,
  folder: Path,
  sorting_bytes: Int,
) -> Int {
  var leaving = Sorter.new(folder, sorting_bytes, :removing)
  var arriving = Sorter.new(folder, sorting_bytes, :inserting)
  scan.each_point_within(edit mesh, reach, point => {
    moved = offset.apply(point)
    arriving.add(moved)

    // Where only the height changes, inserting is enough.
    if moved.at != point.at { leaving.add(point) }
  })

  count = arriving.count
  leaving.finish().each_point(point => { _ = remove(edit mesh, point.at) })
  arriving.finish().each_point(point => insert(edit mesh, point))
  count
}
