// Finds where a location is in the mesh, by walking across neighbors.
import ./geometry { Location, Point, Product, squared_distance, turn }
import ./mesh { Mesh }
import ./page { Damaged }
import ./record { Corner, Edge, damaged }

pub type Position =
  | at_point(Edge)    // at the corner that this edge starts from
  | on_edge(Edge)     // between this edge's ends
  | inside(Edge)      // in this edge's triangle, and on none of its edges
  | outside(Edge)     // in front of this edge of the boundary, which is a ghost's
  | beyond_end(Edge)  // all the points are on one line, and it's on that line, past this edge's end

pub fn Position.edge(self) -> Edge {
  match self {
    :at_point(edge) | :on_edge(edge) | :inside(edge) | :outside(edge) | :beyond_end(edge) => edge
  }
}

// For a corner that can't be the one at infinity unless the mesh is damaged.
pub inline fn finite(corner: Corner, edge: Edge) -> Point {
  corner else fail damaged(edge, "has a corner at infinity that doesn't belong there")
}

// The mesh needs at least two points, so that it has an edge.
pub fn locate(edit mesh: Mesh, target: Location) -> Position {
  require mesh.summary.points >= 2

  near = mesh.recent else nearest_sample(edit mesh, target)
  start = finite_edge(edit mesh, near)
  position = if mesh.summary.triangles == 0 {
    walk_along_line(edit mesh, start, target)
  } else {
    walk_across(edit mesh, start, target)
  }

  mesh.recent = position.edge()
  position
}

// Returns an edge of the same triangle that doesn't touch infinity.
pub fn finite_edge(edit mesh: Mesh, edge: Edge) -> Edge {
  if mesh.corner(edge) is none { return edge.next() }
  if mesh.corner(edge.next()) is none { edge.previous() } else { edge }
}

// A walk from a fixed place crosses about the square root of the number of pages. Starting from
// the nearest of a few samples brings that down to the cube root, with no index to keep up.
fn nearest_sample(edit mesh: Mesh, target: Location) -> Edge {
  pages = mesh.page_count() - 1
  var count = 1
  while count * count * count < pages { count += 1 }

  var best: (Edge, Product)? = none
  for sample in 0..count {
    first = mesh.triangles_in(1 + sample * pages / count).first() else continue
    edge = finite_edge(edit mesh, first)
    distance = squared_distance(finite(mesh.corner(edge), edge).at, target)
    if best is not some((_, least)) or distance < least { best = (edge, distance) }
  }

  best?.0 else fail Damaged { problem: "the pages have no triangles" }
}

// Crosses any edge that has the target on its far side. In a Delaunay mesh, that never comes back
// to a triangle.
fn walk_across(edit mesh: Mesh, start: Edge, target: Location) -> Position {
  var edge = if mesh.corner(start.previous()) is none { mesh.twin(start) } else { start }
  for _ in 0..mesh.step_limit() {
    triangle = mesh.triangle(edge)
    a = finite(triangle.a, edge).at
    b = finite(triangle.b, edge).at
    c = triangle.c?.at else return :outside(edge)

    from_bc = turn(b, c, target)
    if from_bc < 0 {
      edge = triangle.bc
      continue
    }

    from_ca = turn(c, a, target)
    if from_ca < 0 {
      edge = triangle.ca
      continue
    }

    from_ab = turn(a, b, target)
    if from_ab < 0 {
      edge = triangle.ab
      continue
    }

    return match (from_ab == 0, from_bc == 0, from_ca == 0) {
      (true, _, true) => :at_point(edge)
      (true, true, _) => :at_point(edge.next())
      (_, true, true) => :at_point(edge.previous())
      (true, false, false) => :on_edge(edge)
      (false, true, false) => :on_edge(edge.next())
      (false, false, true) => :on_edge(edge.previous())
      (false, false, false) => :inside(edge)
    }
  }

  fail damaged(start, "starts a walk that never ends")
}

// While all the points are on one line, each edge between two of them has a ghost on both sides.
fn walk_along_line(edit mesh: Mesh, start: Edge, target: Location) -> Position {
  var edge = start
  for _ in 0..mesh.step_limit() {
    ghost = mesh.triangle(edge)
    a = finite(ghost.a, edge).at
    b = finite(ghost.b, edge).at
    side = turn(a, b, target)
    if side != 0 {
      return :outside(if side > 0 { edge } else { ghost.ab })
    }

    if target == a { return :at_point(edge) }
    if target == b { return :at_point(edge.next()) }

    is_ascending = a.precedes(b)
    if target.precedes(a) == is_ascending {
      edge = ghost.ab
    } else if target.precedes(b) == is_ascending {
      return :on_edge(edge)
    } else if ghost.bc.next() == ghost.ab {
      return :beyond_end(edge)
    } else {
      edge = ghost.bc.next()
    }
  }

  fail damaged(start, "starts a walk that never ends")
}
