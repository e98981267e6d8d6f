// Shrinks the fan of triangles around a point that's going, and leaves behind it the triangles that
// the mesh would have without that point.
//
// The point is the hub, its neighbors are its ring, and an edge from the hub is a spoke, which also
// stands for the triangle on its left. Flipping a spoke cuts an ear off the ring, and flipping an
// edge of the ring puts one back.
//
// This is Guibas and Stolfi's divide and conquer, done with those two flips. A base station can
// have every other point as a neighbor, so it matters that n neighbors take n log n steps, and that
// no list of them is held.
import ./flip { flip_checked, is_ghost_or_counterclockwise, needs_flip }
import ./geometry { Location, should_flip, turn }
import ./mesh { Mesh }
import ./record { Edge, damaged }
import ./soundness { is_rearranged }
import ./walk { finite }

// Infinity counts as a neighbor of a point on the boundary.
pub data Ring {
  size: Int = 0,
  preceding: Int = 0,  // the number of neighbors that precede the hub, which are side by side
  to_preceding: Edge? = none,  // the triangle that leads from the others to those
  from_infinity: Edge? = none,
}

pub fn ring_at(edit mesh: Mesh, start: Edge) -> Ring {
  claim identical(mesh.records, old mesh.records)
  claim old mesh.reads_match or not mesh.reads_match

  var ring = Ring {}, spoke = start
  for _ in 0..mesh.step_limit() {
    triangle = mesh.triangle(spoke)
    hub = finite(triangle.a, spoke).at
    ring.size += 1
    if triangle.b is none { ring.from_infinity = spoke }
    if triangle.c is some(c) and c.at.precedes(hub) {
      ring.preceding += 1
      if triangle.b is some(b) and hub.precedes(b.at) { ring.to_preceding = spoke }
    }

    spoke = triangle.ca
    if spoke == start { return ring }
  }

  fail damaged(start, "is in a ring that never closes")
}

// Leaves the hub at most four spokes, and returns one.
pub fn shrink_ring(edit mesh: Mesh, start: Edge) -> Edge {
  spec was = old mesh.records
  claim if succeeds and mesh.reads_match and was.is_sound() { is_rearranged(was, mesh.records) }
  claim old mesh.reads_match or not mesh.reads_match

  ring = ring_at(edit mesh, start)
  if ring.size <= 4 { return start }

  if ring.from_infinity is some(first_ghost) {
    _ = fill(edit mesh, first_ghost, ring.size - 1)

    // What's left of the ring is the new boundary, so its edges get ghosts.
    var ghost = first_ghost
    for _ in 4..ring_at(edit mesh, ghost).size {
      invariant if mesh.reads_match and was.is_sound() { is_rearranged(was, mesh.records) }

      ghost = flip_checked(edit mesh, mesh.twin(ghost.previous()))
    }

    return ghost
  }

  // Each half covers less than half a turn. They're sewn toward the hub, from both ends.
  top = ring.to_preceding else fail damaged(start, "is in a ring that misses its middle")
  bottom = fill(edit mesh, top, ring.preceding)
  _ = fill(edit mesh, bottom, ring.size - ring.preceding)
  sewn = sew(edit mesh, top, bottom, top)
  sew(edit mesh, sewn, top, sewn)
}

// Cuts every ear off an arc of `count` neighbors, so that what's behind it is Delaunay for them.
// `before` is the triangle that leads to the arc, and the result is the one that leads away from
// it. Neither is changed.
fn fill(edit mesh: Mesh, before: Edge, count: Int) -> Edge {
  spec was = old mesh.records
  claim if succeeds and mesh.reads_match and was.is_sound() { is_rearranged(was, mesh.records) }
  claim old mesh.reads_match or not mesh.reads_match

  if count <= 1 { return mesh.twin(before.previous()) }

  seam = fill(edit mesh, before, count / 2)
  after = fill(edit mesh, seam, count - count / 2)
  _ = sew(edit mesh, before, seam, after)
  after
}

// Joins the two filled arcs that meet at `seam`, by cutting the Delaunay ear on the edge between
// them until there's none, or it holds the hub. Returns the triangle that's then between them.
fn sew(edit mesh: Mesh, before: Edge, seam: Edge, after: Edge) -> Edge {
  spec was = old mesh.records
  claim if succeeds and mesh.reads_match and was.is_sound() { is_rearranged(was, mesh.records) }
  claim old mesh.reads_match or not mesh.reads_match

  var base = seam
  for _ in 0..mesh.step_limit() {
    earlier = ear_corner(edit mesh, base, :earlier, before)
    later = ear_corner(edit mesh, base, :later, after)
    triangle = mesh.triangle(base)
    (b, c) = (finite(triangle.b, base).at, finite(triangle.c, base).at)
    (spoke, from, to) = match (earlier, later) {
      (none, none) => return base
      (some(p), some(q)) if should_flip(c, p, b, q) => (triangle.ca, b, q)
      (some(p), _) => (base, p, c)
      (none, some(q)) => (triangle.ca, b, q)
    }

    if turn(finite(triangle.a, base).at, from, to) <= 0 { return base }
    base = flip_checked(edit mesh, spoke)
  }

  fail damaged(seam, "starts flips that never end")
}

// The two ways round a ring. Later is counterclockwise.
type Way = earlier | later

// Returns the next neighbor that way, if it comes before `end` and makes an ear with the base's
// edge of the ring. First it puts back any ears there that have the base in their circles.
fn ear_corner(edit mesh: Mesh, base: Edge, way: Way, end: Edge) -> Location? {
  spec was = old mesh.records
  claim if succeeds and mesh.reads_match and was.is_sound() { is_rearranged(was, mesh.records) }
  claim old mesh.reads_match or not mesh.reads_match

  for _ in 0..mesh.step_limit() {
    triangle = mesh.triangle(base)
    (spoke, across) = match way {
      :earlier => (triangle.ab.next(), triangle.c)
      :later => (triangle.ca, triangle.b)
    }

    if spoke == end { return none }
    beside = mesh.triangle(spoke)
    if not is_ghost_or_counterclockwise(beside.b, beside.c, across) { return none }
    if not needs_flip(beside.b, beside.c, across, mesh.corner(beside.bc.previous())) {
      return finite(if way == :earlier { beside.b } else { beside.c }, spoke).at
    }

    _ = flip_checked(edit mesh, spoke.next())
  }

  fail damaged(base, "starts flips that never end")
}
