// Goes through a whole mesh, a page at a time.
import io
import ./geometry { Point }
import ./mesh { Mesh, Triangle }
import ./outline { Outline }
import ./page { Damaged }
import ./record { Edge }

// Calls `visit` with the corners of each real triangle, counterclockwise from the first by x and y.
pub fn each_triangle<E>(
  edit mesh: Mesh,
  visit: fn(Point, Point, Point) fails E | Damaged | io.Error,
) {
  each_edge(edit mesh, (edit _, _, triangle) => {
    if (triangle.a, triangle.b, triangle.c) is (some(a), some(b), some(c))
        and a.at.precedes(b.at)
        and a.at.precedes(c.at) {
      visit(a, b, c)
    }
  })
}

pub fn each_point<E>(edit mesh: Mesh, visit: fn(Point) fails E | Damaged | io.Error) {
  if mesh.summary.only_point is some(point) { visit(point) }
  each_edge(edit mesh, (edit scanned, _, triangle) => {
    if triangle.a is some(point)
        and (is_chosen_copy(triangle) or is_first_corner(edit scanned, triangle)) {
      visit(point)
    }
  })
}

pub fn each_point_within<E>(
  edit mesh: Mesh,
  outline: Outline,
  visit: fn(Point) fails E | Damaged | io.Error,
) {
  outline.each_selected(offer => each_point(edit mesh, offer), visit)
}

// Calls `visit` with all three edges of every triangle and ghost.
pub inline fn each_edge<E>(
  edit mesh: Mesh,
  visit: fn(edit Mesh, Edge, Triangle) fails E | Damaged | io.Error,
) {
  for page in 1..mesh.page_count() {
    for first in mesh.triangles_in(page) {
      for edge in [first, first.next(), first.previous()] {
        triangle = mesh.triangle(edge)
        visit(edit mesh, edge, triangle)
      }
    }
  }
}

// Going around a point, its neighbors change just once from those that precede it to those that
// don't. The triangle where they do stands for the point. Only the first point of all has none.
pub fn is_chosen_copy(triangle: Triangle) -> Bool {
  (some(a), some(b)) = (triangle.a, triangle.b) else return false
  b.at.precedes(a.at) and (triangle.c is not some(c) or a.at.precedes(c.at))
}

// Says whether the edge leads to infinity from a point that precedes both of its neighbors on the
// boundary. A convex boundary has one such point.
pub fn is_first_corner(edit mesh: Mesh, triangle: Triangle) -> Bool {
  (some(a), none, some(before)) = (triangle.a, triangle.b, triangle.c) else return false
  a.at.precedes(before.at)
    and mesh.triangle(triangle.ab).c is some(after)
    and a.at.precedes(after.at)
}
