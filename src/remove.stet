// Takes a point out, by flipping its edges away until it has three neighbors, and then merging its
// three triangles into one.
import ./edits { is_merge, merge_keeps_sound }
import ./fan { ring_at, shrink_ring }
import ./flip { flip_half_checked, is_ghost_or_counterclockwise, needs_flip }
import ./geometry { Location }
import ./mesh { Mesh }
import ./record { Edge, damaged, real_count }
import ./soundness { keeps_other_points }
import ./walk { finite, locate }

// Returns false if the mesh has no point there.
pub fn remove(edit mesh: Mesh, at: Location) -> Bool {
  spec was = old mesh.records
  claim if succeeds and mesh.reads_match and was.is_sound() { mesh.records.is_sound() }
  claim if succeeds and mesh.reads_match and was.is_sound() and old mesh.summary.points > 2 {
    keeps_other_points(was, mesh.records, at)
  }

  claim if succeeds and not result {
    identical(mesh.records, was) and mesh.summary == old mesh.summary
  }

  claim old mesh.reads_match or not mesh.reads_match

  if mesh.summary.points < 2 {
    if mesh.summary.only_point?.at != at { return false }
    mesh.summary.only_point = none
  } else {
    :at_point(spoke) = locate(edit mesh, at) else return false
    if mesh.summary.points == 2 {
      remove_last_edge(edit mesh, spoke)
    } else {
      merge(edit mesh, leave_three_spokes(edit mesh, spoke), at)
    }
  }

  mesh.summary.points -= 1
  true
}

// Two points have one edge, with a ghost on each side. The one that stays goes in the summary.
fn remove_last_edge(edit mesh: Mesh, spoke: Edge) {
  spec was = old mesh.records
  claim if succeeds and mesh.reads_match and was.is_sound() { mesh.records.is_sound() }
  claim old mesh.reads_match or not mesh.reads_match

  ghost = mesh.triangle(spoke)
  if ghost.bc != ghost.ab.previous() or ghost.ca != ghost.ab.next() {
    fail damaged(spoke, "is missing from the count of points")
  }

  mesh.summary.only_point = finite(ghost.b else ghost.c, spoke)
  mesh.remove_triangle(spoke)
  mesh.remove_triangle(ghost.ab)
}

// Returns one of the three. Its triangle may be flat or folded, but the merge takes that away.
fn leave_three_spokes(edit mesh: Mesh, start: Edge) -> Edge {
  spec was = old mesh.records
  claim if succeeds and mesh.reads_match and was.is_sound() {
    mesh.records.is_sound_except(result) and mesh.records.has_points_of(was)
  }

  claim old mesh.reads_match or not mesh.reads_match

  spoke = shrink_ring(edit mesh, start)
  near = mesh.triangle(spoke)
  match ring_at(edit mesh, spoke).size {
    // The end of a line has one neighbor and infinity. It gains the next point along.
    2 => {
      to_neighbor = if near.b is none { near.ca } else { spoke }
      flip_half_checked(edit mesh, to_neighbor.next()).previous()
    }
    3 => spoke
    4 => {
      // Flipping one spoke joins the neighbors on its two sides, so it chooses the diagonal.
      far = mesh.triangle(mesh.twin(near.ca.previous()))
      (p, q, r, s) = (near.b, near.c, far.b, far.c)
      joins_p_and_r = p != r
        and is_ghost_or_counterclockwise(p, q, r)
        and is_ghost_or_counterclockwise(r, s, p)
        and not needs_flip(r, p, q, s)
      flip_half_checked(edit mesh, if joins_p_and_r { near.ca } else { spoke })
    }
    else => fail damaged(spoke, "is in a ring that flips don't shrink")
  }
}

// Turns the triangles hpq, hqr and hrp around the hub h into rpq, in the first one's record.
fn merge(edit mesh: Mesh, spoke: Edge, hub: Location) {
  spec was = old mesh.records
  claim if succeeds and mesh.reads_match and was.is_sound_except(spoke) {
    mesh.records.is_sound() and keeps_other_points(was, mesh.records, hub)
  }

  claim old mesh.reads_match or not mesh.reads_match

  first = mesh.triangle(spoke)
  second = mesh.triangle(first.ca)
  third = mesh.triangle(second.ca)
  (p, q, r) = (first.b, second.b, third.b)
  if first.a?.at != hub or third.ca != spoke or not is_ghost_or_counterclockwise(r, p, q) {
    fail damaged(spoke, "can't be merged with its neighbors")
  }

  mesh.set_corner(spoke, r)
  mesh.join(spoke, third.bc)
  mesh.join(spoke.previous(), second.bc)
  mesh.remove_triangle(first.ca)
  mesh.remove_triangle(second.ca)
  proof if mesh.reads_match and was.is_sound_except(spoke) {
    prove is_merge(was, mesh.records, spoke)
    merge_keeps_sound(was, mesh.records, spoke, hub)
  }

  mesh.recent = spoke
  mesh.summary.start_page = spoke.page
  mesh.summary.triangles += real_count(r, p, q)
  mesh.summary.triangles -= real_count(first.a, p, q)
    + real_count(first.a, q, r)
    + real_count(first.a, r, p)
}
