// Finds where a location is in the mesh, by walking across neighbors.
import ./geometry {
  Location, Point, Product, double_area, is_between, middle_is_between, place_on_edge,
  squared_distance, turn,
}
import ./mesh { Mesh }
import ./page { Damaged }
import ./record { Corner, Edge, damaged }
import ./soundness { Records }

pub type Position =
  | at_point(Edge)    // at the corner that this edge starts from
  | on_edge(Edge)     // between this edge's ends
  | inside(Edge)      // in this edge's triangle, and on none of its edges
  | outside(Edge)     // in front of this edge of the boundary, which is a ghost's
  | beyond_end(Edge)  // all the points are on one line, and it's on that line, past this edge's end

pub fn Position.edge(self) -> Edge {
  match self {
    :at_point(edge) | :on_edge(edge) | :inside(edge) | :outside(edge) | :beyond_end(edge) => edge
  }
}

// The target is where the position says that it is.
pub spec fn Position.holds(self, records: Records, target: Location) -> Bool {
  (a, b, c) = records.corners_from(@edge())
  records.has(@edge()) and a is some(from) and match self {
    :at_point(_) => from.at == target
    :on_edge(_) => b is some(to) and is_between(from.at, to.at, target)
    :inside(_) => b is some(to)
      and c is some(apex)
      and double_area(from.at, to.at, target) > 0
      and double_area(to.at, apex.at, target) > 0
      and double_area(apex.at, from.at, target) > 0
    :outside(_) => b is some(to) and c is none and double_area(from.at, to.at, target) > 0
    :beyond_end(edge) => b is some(to)
      and c is none
      and is_between(from.at, target, to.at)
      and records.twin(edge.next()).next() == records.twin(edge)
  }
}

// For a corner that can't be the one at infinity unless the mesh is damaged.
pub inline fn finite(corner: Corner, edge: Edge) -> Point {
  corner else fail damaged(edge, "has a corner at infinity that doesn't belong there")
}

// The mesh needs at least two points, so that it has an edge.
pub fn locate(edit mesh: Mesh, target: Location) -> Position {
  require mesh.summary.points >= 2

  claim identical(mesh.records, old mesh.records) and mesh.summary == old mesh.summary
  claim if succeeds and mesh.reads_match and mesh.records.is_sound() {
    result.holds(mesh.records, target)
  }

  claim old mesh.reads_match or not mesh.reads_match

  near = mesh.recent else nearest_sample(edit mesh, target)
  start = finite_edge(edit mesh, near)
  position = if mesh.summary.triangles == 0 {
    walk_along_line(edit mesh, start, target)
  } else {
    walk_across(edit mesh, start, target)
  }

  mesh.recent = position.edge()
  position
}

pub fn has_point_at(edit mesh: Mesh, target: Location) -> Bool {
  if mesh.summary.points < 2 { return mesh.summary.only_point?.at == target }
  locate(edit mesh, target) is :at_point(_)
}

// Returns an edge of the same triangle that doesn't touch infinity.
pub fn finite_edge(edit mesh: Mesh, edge: Edge) -> Edge {
  if mesh.corner(edge) is none { return edge.next() }
  if mesh.corner(edge.next()) is none { edge.previous() } else { edge }
}

// A walk from a fixed place crosses about the square root of the number of pages. Starting from
// the nearest of a few samples brings that down to the cube root, with no index to keep up.
fn nearest_sample(edit mesh: Mesh, target: Location) -> Edge {
  claim identical(mesh.records, old mesh.records) and mesh.summary == old mesh.summary
  claim old mesh.reads_match or not mesh.reads_match

  pages = mesh.page_count() - 1
  var count = 1
  while count * count * count < pages { count += 1 }

  var best: (Edge, Product)? = none
  for sample in 0..count {
    // After removals, all of the other samples may be free pages.
    page = if sample == 0 { mesh.summary.start_page } else { 1 + sample * pages / count }
    first = mesh.triangles_in(page).first() else continue
    edge = finite_edge(edit mesh, first)
    distance = squared_distance(finite(mesh.corner(edge), edge).at, target)
    if best is not some((_, least)) or distance < least { best = (edge, distance) }
  }

  best?.0 else fail Damaged { problem: "the pages have no triangles" }
}

// Crosses any edge that has the target on its far side. In a Delaunay mesh, that never comes back
// to a triangle.
fn walk_across(edit mesh: Mesh, start: Edge, target: Location) -> Position {
  claim identical(mesh.records, old mesh.records) and mesh.summary == old mesh.summary
  claim if succeeds and mesh.reads_match and mesh.records.is_sound() {
    result.holds(mesh.records, target)
  }

  claim old mesh.reads_match or not mesh.reads_match

  var edge = start
  if mesh.corner(start.previous()) is none {
    edge = mesh.twin(start)
    _ = finite(mesh.corner(edge.previous()), edge)
  }

  for _ in 0..mesh.step_limit() {
    // A ghost is only entered by crossing an edge that has the target on its far side.
    invariant if mesh.reads_match
        and mesh.records.is_sound()
        and mesh.records.corners_from(edge) is (some(from), some(to), none) {
      double_area(from.at, to.at, target) > 0
    }

    mesh.steps_walked += 1
    triangle = mesh.triangle(edge)
    a = finite(triangle.a, edge).at
    b = finite(triangle.b, edge).at
    c = triangle.c?.at else return :outside(edge)

    from_bc = turn(b, c, target)
    if from_bc < 0 {
      edge = triangle.bc
      continue
    }

    from_ca = turn(c, a, target)
    if from_ca < 0 {
      edge = triangle.ca
      continue
    }

    from_ab = turn(a, b, target)
    if from_ab < 0 {
      edge = triangle.ab
      continue
    }

    proof if mesh.reads_match and mesh.records.is_sound() {
      if from_ab == 0 { place_on_edge(a, b, c, target) }
      if from_bc == 0 { place_on_edge(b, c, a, target) }
      if from_ca == 0 { place_on_edge(c, a, b, target) }
    }

    return match (from_ab == 0, from_bc == 0, from_ca == 0) {
      (true, _, true) => :at_point(edge)
      (true, true, _) => :at_point(edge.next())
      (_, true, true) => :at_point(edge.previous())
      (true, false, false) => :on_edge(edge)
      (false, true, false) => :on_edge(edge.next())
      (false, false, true) => :on_edge(edge.previous())
      (false, false, false) => :inside(edge)
    }
  }

  fail damaged(start, "starts a walk that never ends")
}

// While all the points are on one line, each edge between two of them has a ghost on both sides.
fn walk_along_line(edit mesh: Mesh, start: Edge, target: Location) -> Position {
  claim identical(mesh.records, old mesh.records) and mesh.summary == old mesh.summary
  claim if succeeds and mesh.reads_match and mesh.records.is_sound() {
    result.holds(mesh.records, target)
  }

  claim old mesh.reads_match or not mesh.reads_match

  var edge = start
  for _ in 0..mesh.step_limit() {
    mesh.steps_walked += 1
    ghost = mesh.triangle(edge)
    if ghost.c is not none { fail damaged(edge, "is missing from the count of triangles") }
    a = finite(ghost.a, edge).at
    b = finite(ghost.b, edge).at
    side = turn(a, b, target)
    if side > 0 { return :outside(edge) }
    if side < 0 {
      edge = ghost.ab
      continue
    }

    if target == a { return :at_point(edge) }
    if target == b { return :at_point(edge.next()) }

    is_ascending = a.precedes(b)
    if target.precedes(a) == is_ascending {
      edge = ghost.ab
    } else if target.precedes(b) == is_ascending {
      proof if a != b { middle_is_between(a, target, b) }
      return :on_edge(edge)
    } else if ghost.bc.next() == ghost.ab {
      // The target is past `b`, so `b` is the one in the middle.
      proof if a != b { middle_is_between(a, b, target) }
      return :beyond_end(edge)
    } else {
      edge = ghost.bc.next()
    }
  }

  fail damaged(start, "starts a walk that never ends")
}
