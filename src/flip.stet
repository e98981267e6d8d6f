// A flip swaps the edge between two triangles for the one that joins their far corners. Insertions
// and removals both use flips to keep the mesh Delaunay.
import ./edits { can_flip, flip_folds_one, is_flip, is_in, is_joined, keeps_rim, patch_keeps_links }
import ./geometry { flip_does_not_fold, should_flip, turn }
import ./mesh { Mesh, Triangle }
import ./page { Damaged }
import ./record { Corner, Edge, damaged, real_count }
import ./soundness { is_rearranged, is_upright, same_triangle, upright_from_any_edge }

// The edge runs from `a` to `b`, and `left` and `right` are the far corners on its two sides. An
// edge to infinity is flipped where the boundary has a dent, which fills the dent with a triangle.
pub inline fn needs_flip(a: Corner, b: Corner, left: Corner, right: Corner) -> Bool {
  // Such a flip folds nothing, at the boundary or inside it.
  claim if result and is_upright(a, b, left) and is_upright(b, a, right) {
    left?.at != right?.at and is_upright(a, right, left) and is_upright(left, right, b)
  }

  (some(on_left), some(on_right)) = (left, right) else return false
  proof if (a, b) is (some(from), some(to))
      and is_upright(a, b, left)
      and is_upright(b, a, right)
      and should_flip(from.at, to.at, on_left.at, on_right.at) {
    flip_does_not_fold(from.at, to.at, on_left.at, on_right.at)
  }

  match (a, b) {
    (some(from), some(to)) => should_flip(from.at, to.at, on_left.at, on_right.at)
    (some(from), none) => turn(from.at, on_right.at, on_left.at) > 0
    (none, some(to)) => turn(on_right.at, to.at, on_left.at) > 0
    (none, none) => false
  }
}

// Flips an edge, whether or not it needs it.
pub fn force_flip(edit mesh: Mesh, edge: Edge) -> Edge {
  claim if succeeds and mesh.reads_match and can_flip(old mesh.records, edge) {
    mesh.records.links_agree() and is_flip(old mesh.records, mesh.records, edge, result)
  }

  claim old mesh.reads_match or not mesh.reads_match

  near = mesh.triangle(edge)
  far = mesh.triangle(near.ab)
  flip(edit mesh, edge, near, far)
}

// Turns triangles abc and bad into adc and bcd, in the same two records. `edge` is ab, and the
// result is ad.
pub inline fn flip(edit mesh: Mesh, edge: Edge, near: Triangle, far: Triangle) -> Edge {
  spec was = old mesh.records
  spec is_ready =
    can_flip(was, edge) and near == was.triangle(edge) and far == was.triangle(near.ab)
  claim if succeeds and is_ready {
    mesh.records.links_agree() and is_flip(was, mesh.records, edge, result)
  }

  claim old mesh.reads_match or not mesh.reads_match

  claim if succeeds { mesh.records.page_count == was.page_count }

  (a, b, c, d) = (near.a, near.b, near.c, far.c)
  mesh.summary.triangles += real_count(a, d, c) + real_count(b, c, d)
  mesh.summary.triangles -= real_count(a, b, c) + real_count(b, a, d)

  // Either record can take either triangle, so choose what keeps more neighbors in one page.
  twin = near.ab
  spec patch = (edge, twin, twin)
  proof if is_ready {
    prove is_joined(was, edge) and is_joined(was, twin)
    prove not same_triangle(edge, twin)
    prove not is_in(near.bc, patch) and not is_in(near.ca, patch)
    prove not is_in(far.bc, patch) and not is_in(far.ca, patch)
  }

  ad = if pull(near.ca, edge, twin) + pull(far.bc, edge, twin)
      >= pull(near.bc, edge, twin) + pull(far.ca, edge, twin) {
    mesh.set_corner(edge.next(), d)
    mesh.set_corner(twin.next(), c)
    mesh.join(edge, far.bc)
    mesh.join(twin, near.bc)
    mesh.join(edge.next(), twin.next())
    edge
  } else {
    mesh.set_corner(edge, d)
    mesh.set_corner(twin, c)
    mesh.join(edge, far.ca)
    mesh.join(twin, near.ca)
    mesh.join(edge.previous(), twin.previous())
    twin.next()
  }

  proof if is_ready {
    now = mesh.records
    prove is_flip(was, now, edge, ad)
    prove is_joined(now, edge)
    prove is_joined(now, twin)
    prove keeps_rim(was, now, patch, edge)
    prove keeps_rim(was, now, patch, twin)

    // Outside the two triangles, only their four neighbors' links can have changed.
    prove every other: Edge {
      is_in(other, patch)
        or other == near.bc
        or other == near.ca
        or other == far.bc
        or other == far.ca
        or now.twin(other) == was.twin(other)
    }

    patch_keeps_links(was, now, patch)
  }

  ad
}

// Positive if the neighbor is in the first record's page, and negative if it's in the second's.
fn pull(neighbor: Edge, first: Edge, second: Edge) -> Int {
  Int(neighbor.page == first.page) - Int(neighbor.page == second.page)
}

// The corners run counterclockwise around some area, or they're a ghost's.
pub fn is_ghost_or_counterclockwise(a: Corner, b: Corner, c: Corner) -> Bool {
  claim result == is_upright(a, b, c)

  (some(p), some(q), some(r)) = (a, b, c) else return true
  turn(p.at, q.at, r.at) > 0
}

// Flips an edge, and reports damage if either new triangle is folded over or flat.
pub fn flip_checked(edit mesh: Mesh, edge: Edge) -> Edge {
  spec was = old mesh.records
  claim if succeeds and mesh.reads_match and was.is_sound() { is_rearranged(was, mesh.records) }
  claim old mesh.reads_match or not mesh.reads_match

  flipped = flip_half_checked(edit mesh, edge)
  triangle = mesh.triangle(flipped)
  if not is_ghost_or_counterclockwise(triangle.a, triangle.b, triangle.c) { fail would_fold(edge) }
  proof if mesh.reads_match { upright_from_any_edge(mesh.records, flipped) }
  flipped
}

// Flips an edge, and checks just one of the new triangles. The other is the one that it returns,
// which the caller has to check or take away.
pub fn flip_half_checked(edit mesh: Mesh, edge: Edge) -> Edge {
  spec was = old mesh.records
  claim if succeeds and mesh.reads_match and was.is_sound() {
    mesh.records.is_sound_except(result) and mesh.records.has_points_of(was)
  }

  claim old mesh.reads_match or not mesh.reads_match

  near = mesh.triangle(edge)
  far = mesh.triangle(near.ab)
  if near.c?.at == far.c?.at or not is_ghost_or_counterclockwise(near.c, far.c, near.b) {
    fail would_fold(edge)
  }

  flipped = flip(edit mesh, edge, near, far)
  proof if mesh.reads_match and was.is_sound() { flip_folds_one(was, mesh.records, edge, flipped) }

  flipped
}

fn would_fold(edge: Edge) -> Damaged { damaged(edge, "would be folded over by a flip") }
