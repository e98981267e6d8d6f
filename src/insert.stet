// Adds a point by splitting the triangle that it's in, and flipping edges until the mesh is
// Delaunay again.
import ./geometry { Point, should_flip, turn }
import ./mesh { Mesh, Triangle }
import ./record { Corner, Edge, damaged }
import ./walk { locate }

// Adds the point, or sets the height of the one that's already at its location.
pub fn insert(edit mesh: Mesh, point: Point) {
  if mesh.summary.points < 2 {
    insert_without_edges(edit mesh, point)
    return
  }

  match locate(edit mesh, point.at) {
    :at_point(edge) => set_height(edit mesh, edge, point)
    :inside(edge) | :outside(edge) => {
      rim = split(edit mesh, edge, point)
      restore_delaunay(edit mesh, rim, 3)
    }
    :on_edge(edge) => {
      // The split leaves a triangle with no area along that edge, and the flip takes it away.
      rim = split(edit mesh, edge, point)
      new_rim = force_flip(edit mesh, rim)
      restore_delaunay(edit mesh, new_rim, 4)
    }
    :beyond_end(edge) => {
      // Here it's the edge from the point back past the end of the line that has to go.
      rim = split(edit mesh, edge, point)
      _ = force_flip(edit mesh, rim.previous())
    }
  }
}

fn insert_without_edges(edit mesh: Mesh, point: Point) {
  if mesh.summary.only_point is some(first) and first.at != point.at {
    page = mesh.add_page()
    left = mesh.add_triangle(page, first, point, none)
    right = mesh.add_triangle(page, point, first, none)
    mesh.join(left, right)
    mesh.join(left.next(), right.previous())
    mesh.join(left.previous(), right.next())
    mesh.summary.only_point = none
    mesh.summary.points = 2
  } else {
    mesh.summary.only_point = point
    mesh.summary.points = 1
  }
}

// Every triangle around a point has its own copy of it.
fn set_height(edit mesh: Mesh, start: Edge, point: Point) {
  if mesh.corner(start) == point { return }

  var spoke = start
  for _ in 0..mesh.step_limit() {
    mesh.set_corner(spoke, point)
    spoke = mesh.twin(spoke.previous())
    if spoke == start { return }
  }

  fail damaged(start, "is in a ring that never closes")
}

// 1 for a real triangle, and 0 for a ghost.
fn real_count(a: Corner, b: Corner, c: Corner) -> Int {
  Int(a is not none and b is not none and c is not none)
}

// Replaces the edge's triangle with three that meet at the point, all in one page. Returns where
// that edge is afterward, with the point as its third corner.
fn split(edit mesh: Mesh, edge: Edge, point: Point) -> Edge {
  ab = mesh.make_room(edge)
  Triangle { a, b, c, bc: across_bc, ca: across_ca, .. } = mesh.triangle(ab)
  mesh.set_corner(ab.previous(), point)
  bc = mesh.add_triangle(ab.page, b, c, point)
  ca = mesh.add_triangle(ab.page, c, a, point)
  mesh.join(bc, across_bc)
  mesh.join(ca, across_ca)
  mesh.join(ab.next(), bc.previous())
  mesh.join(bc.next(), ca.previous())
  mesh.join(ca.next(), ab.previous())

  mesh.recent = ab
  mesh.summary.points += 1
  mesh.summary.triangles += 1 + real_count(a, b, c)
  ab
}

// Goes once around the new point. `start` is one of the `rim_size` edges that face it.
//
// Each flip gives the point one more neighbor, and none takes one away. So there are fewer flips
// than points, and only a damaged mesh can reach the limit.
fn restore_delaunay(edit mesh: Mesh, start: Edge, rim_size: Int) {
  var edge = start, unchecked = rim_size
  for _ in 0..2 * mesh.step_limit() {
    near = mesh.triangle(edge)
    far = mesh.triangle(near.ab)
    if needs_flip(near.a, near.b, near.c, far.c) {
      edge = flip(edit mesh, edge, near, far)
      unchecked += 1
    } else {
      unchecked -= 1
      if unchecked == 0 { return }
      edge = near.bc.next()
    }
  }

  fail damaged(start, "starts flips that never end")
}

// The edge runs from `a` to `b`, and `left` and `right` are the far corners on its two sides. An
// edge to infinity is flipped where the boundary has a dent, which fills the dent with a triangle.
pub inline fn needs_flip(a: Corner, b: Corner, left: Corner, right: Corner) -> Bool {
  (some(on_left), some(on_right)) = (left, right) else return false
  match (a, b) {
    (some(from), some(to)) => should_flip(from.at, to.at, on_left.at, on_right.at)
    (some(from), none) => turn(from.at, on_right.at, on_left.at) > 0
    (none, some(to)) => turn(on_right.at, to.at, on_left.at) > 0
    (none, none) => false
  }
}

fn force_flip(edit mesh: Mesh, edge: Edge) -> Edge {
  near = mesh.triangle(edge)
  far = mesh.triangle(near.ab)
  flip(edit mesh, edge, near, far)
}

// Turns triangles abc and bad into adc and bcd, in the same two records. `edge` is ab, and the
// result is ad.
inline fn flip(edit mesh: Mesh, edge: Edge, near: Triangle, far: Triangle) -> Edge {
  (a, b, c, d) = (near.a, near.b, near.c, far.c)
  mesh.summary.triangles += real_count(a, d, c) + real_count(b, c, d)
  mesh.summary.triangles -= real_count(a, b, c) + real_count(b, a, d)

  // Either record can take either triangle, so choose what keeps more neighbors in one page.
  twin = near.ab
  if pull(near.ca, edge, twin) + pull(far.bc, edge, twin)
      >= pull(near.bc, edge, twin) + pull(far.ca, edge, twin) {
    mesh.set_corner(edge.next(), d)
    mesh.set_corner(twin.next(), c)
    mesh.join(edge, far.bc)
    mesh.join(twin, near.bc)
    mesh.join(edge.next(), twin.next())
    edge
  } else {
    mesh.set_corner(edge, d)
    mesh.set_corner(twin, c)
    mesh.join(edge, far.ca)
    mesh.join(twin, near.ca)
    mesh.join(edge.previous(), twin.previous())
    twin.next()
  }
}

// Positive if the neighbor is in the first record's page, and negative if it's in the second's.
fn pull(neighbor: Edge, first: Edge, second: Edge) -> Int {
  Int(neighbor.page == first.page) - Int(neighbor.page == second.page)
}
