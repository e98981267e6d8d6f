// Moves points by a constant amount.
import ./geometry { Coordinate, Height, Location, Point }
import ./mesh { Mesh }
import ./scan

// What's added to each point, in millimetres.
pub data Offset { x: Int, y: Int, height: Int }

// A point would end up beyond the limits.
pub data OutOfRange { point: Point }

pub fn Offset.apply(self, point: Point) -> Point {
  if Coordinate.of(i128(point.at.x) + @x) is some(x)
      and Coordinate.of(i128(point.at.y) + @y) is some(y)
      and Height.of(i128(point.height) + @height) is some(height) {
    return Point { at: Location { x, y }, height }
  }

  fail OutOfRange { point }
}

// Moves every point where it's stored. No triangle changes its shape, so none needs flipping.
pub fn shift_all(edit mesh: Mesh, offset: Offset) {
  claim if succeeds and mesh.reads_match and (old mesh.records).is_sound() {
    mesh.records.is_sound()
  }

  // Trying every point first saves writing pages that a refusal would have to put back.
  scan.each_point(edit mesh, point => { _ = offset.apply(point) })

  if mesh.summary.only_point is some(point) { mesh.summary.only_point = offset.apply(point) }
  for page in 1..mesh.page_count() {
    for first in mesh.triangles_in(page) {
      for edge in [first, first.next(), first.previous()] {
        if mesh.corner(edge) is some(point) { mesh.set_corner(edge, offset.apply(point)) }
      }
    }
  }
}
