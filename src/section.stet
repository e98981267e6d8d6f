// The cross section along a straight line: every place where the slope can change.
//
// It follows the line from one corner or edge to the next. All of its choices are exact, and only
// the points that it reports are rounded.
import io
import ./geometry { Location, Point, Product, turn }
import ./interpolate { point_between }
import ./mesh { Mesh }
import ./page { Damaged }
import ./record { Edge, damaged }
import ./surface { height_at }
import ./walk { finite, locate }

pub data Line { from: Location, to: Location }

// Positive to the left of the line, and negative to its right.
fn Line.side(self, point: Point) -> Product { turn(@from, @to, point.at) }

// For two locations that are on the line, or on its extension.
fn Line.reaches_first(self, a: Location, b: Location) -> Bool {
  if @from.precedes(@to) { a.precedes(b) } else { b.precedes(a) }
}

fn Line.passes_through(self, point: Point) -> Bool {
  @side(point) == 0 and @reaches_first(@from, point.at) and @reaches_first(point.at, @to)
}

type Stop =
  | corner(Edge)    // the line meets the corner that this edge starts from
  | crossing(Edge)  // it leaves this edge's triangle, between the edge's ends

// Calls `visit` with the line's two ends, and with each corner and edge that it meets in between,
// in order. Whatever is outside the surface is left out. `visit` may read the mesh.
pub fn each_break<E>(
  edit mesh: Mesh,
  line: Line,
  visit: fn(edit Mesh, Point) fails E | Damaged | io.Error,
) {
  if height_at(edit mesh, line.from) is some(height) {
    visit(edit mesh, Point { at: line.from, height })
  }

  if line.from == line.to { return }

  if mesh.summary.points >= 2 {
    follow(edit mesh, line, visit)
  } else if mesh.summary.only_point is some(point) and line.passes_through(point) {
    visit(edit mesh, point)
  }

  if height_at(edit mesh, line.to) is some(height) {
    visit(edit mesh, Point { at: line.to, height })
  }
}

// Visits what's strictly between the line's ends.
fn follow<E>(
  edit mesh: Mesh,
  line: Line,
  visit: fn(edit Mesh, Point) fails E | Damaged | io.Error,
) {
  var next = first_stop(edit mesh, line)
  for _ in 0..2 * mesh.step_limit() {
    match next else return {
      :corner(edge) => {
        mesh.recent = edge
        point = finite(mesh.corner(edge), edge)
        if not line.reaches_first(point.at, line.to) { return }
        if line.reaches_first(line.from, point.at) { visit(edit mesh, point) }
        next = leave_corner(edit mesh, line, edge)
      }
      :crossing(edge) => {
        mesh.recent = edge
        triangle = mesh.triangle(edge)
        (right, left) = (finite(triangle.a, edge), finite(triangle.b, edge))
        if turn(right.at, left.at, line.to) >= 0 { return }
        if turn(right.at, left.at, line.from) > 0 {
          visit(edit mesh, point_between(right, -line.side(right), left, line.side(left)))
        }

        next = cross_triangle(edit mesh, line, triangle.ab)
      }
    }
  }

  fail Damaged { problem: "a cross section never ends" }
}

// A stop that's at or behind the line's start, or else the first one after it.
fn first_stop(edit mesh: Mesh, line: Line) -> Stop? {
  match locate(edit mesh, line.from) {
    :at_point(edge) => :corner(edge)
    :on_edge(edge) => {
      triangle = mesh.triangle(edge)
      (a, b) = (finite(triangle.a, edge), finite(triangle.b, edge))
      if line.side(a) == 0 {
        :corner(if line.reaches_first(a.at, b.at) { edge } else { edge.next() })
      } else {
        :crossing(if line.side(a) < 0 { edge } else { triangle.ab })
      }
    }
    :inside(edge) => first_met(edit mesh, line, edge, (edit _, around) => around.next())
    :outside(edge) | :beyond_end(edge) => first_met(
      edit mesh,
      line,
      edge,
      (edit boundary, around) => boundary.twin(around.next()).next(),
    )
  }
}

// Goes around a convex ring of edges, which is a triangle or the boundary, and finds where the line
// passes from their side to the other. If that's not in an edge, it's the first corner on the line.
fn first_met(
  edit mesh: Mesh,
  line: Line,
  start: Edge,
  next: fn(edit Mesh, Edge) -> Edge fails Damaged | io.Error,
) -> Stop? {
  var edge = start, first: (Edge, Location)? = none
  for _ in 0..mesh.step_limit() {
    triangle = mesh.triangle(edge)
    (a, b) = (finite(triangle.a, edge), finite(triangle.b, edge))
    if line.side(a) < 0 < line.side(b) { return :crossing(edge) }
    if line.side(a) == 0 and (first is not some((_, at)) or line.reaches_first(a.at, at)) {
      first = (edge, a.at)
    }

    edge = next(edit mesh, edge)
    if edge == start { return :corner(try first?.0) }
  }

  fail damaged(start, "is in a ring that never closes")
}

// The line has come into a triangle through `entry`. Returns none if that's a ghost.
fn cross_triangle(edit mesh: Mesh, line: Line, entry: Edge) -> Stop? {
  side = line.side(try mesh.corner(entry.previous()))
  if side == 0 { return :corner(entry.previous()) }
  :crossing(if side > 0 { entry.next() } else { entry.previous() })
}

// Looks around a corner for the edge or the triangle that the line goes on in.
fn leave_corner(edit mesh: Mesh, line: Line, start: Edge) -> Stop? {
  corner = finite(mesh.corner(start), start)
  var spoke = start
  for _ in 0..mesh.step_limit() {
    triangle = mesh.triangle(spoke)
    if triangle.b is some(b) {
      if line.side(b) == 0 and line.reaches_first(corner.at, b.at) { return :corner(spoke.next()) }
      if triangle.c is some(c) and line.side(b) < 0 < line.side(c) {
        return :crossing(spoke.next())
      }
    }

    spoke = triangle.ca
    if spoke == start { return none }
  }

  fail damaged(start, "is in a ring that never closes")
}
