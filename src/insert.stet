// Adds a point by splitting the triangle that it's in, and flipping edges until the mesh is
// Delaunay again.
import ./edits {
  can_flip, can_split, fan_fits_in_pages, flip_keeps_sound, flip_widens_fan, halves_are_upright,
  is_fan, is_in, is_inside, is_joined, is_on_edge, is_part_way_round, is_split, only_sets_height,
  patch_keeps_links, split_keeps_links, split_keeps_sound, step_round,
}
import ./flip { flip, force_flip, needs_flip }
import ./geometry { Point }
import ./mesh { Mesh, Triangle }
import ./page { Damaged }
import ./record { Edge, damaged, real_count }
import ./soundness { adds_point, same_triangle, upright_from_any_edge }
import ./walk { locate }

// Adds the point, or sets the height of the one that's already at its location.
pub fn insert(edit mesh: Mesh, point: Point) {
  spec was = old mesh.records
  claim if succeeds and mesh.reads_match and was.is_sound() { mesh.records.is_sound() }
  claim if mesh.reads_match and was.is_sound() { endless_flips never called }
  claim if succeeds and mesh.reads_match and was.is_sound() and old mesh.summary.points >= 2 {
    adds_point(was, mesh.records, point)
  }

  // If the walk finds a point there already, only that one's height changes.
  claim if succeeds and mesh.reads_match and was.is_sound() and locate returned :at_point(_) {
    only_sets_height(was, mesh.records, point) and mesh.summary == old mesh.summary
  }

  claim old mesh.reads_match or not mesh.reads_match

  if mesh.summary.points < 2 {
    insert_without_edges(edit mesh, point)
    return
  }

  position = locate(edit mesh, point.at)
  if position is :at_point(edge) {
    set_height(edit mesh, edge, point)
    return
  }

  rim = mesh.make_room(position.edge())
  match position {
    :on_edge(_) => insert_on_edge(edit mesh, rim, point)
    :beyond_end(_) => extend_line(edit mesh, rim, point)
    else => insert_in_triangle(edit mesh, rim, point)
  }
}

// The triangle may be a ghost.
fn insert_in_triangle(edit mesh: Mesh, ab: Edge, point: Point) {
  spec was = old mesh.records
  spec abc = was.triangle(ab)
  spec is_ready = was.is_sound() and was.has(ab) and is_inside(abc.a, abc.b, abc.c, point)
  claim if succeeds and mesh.reads_match and is_ready {
    mesh.records.is_sound() and adds_point(was, mesh.records, point)
  }

  claim if mesh.reads_match and is_ready { endless_flips never called }
  claim old mesh.reads_match or not mesh.reads_match

  split(edit mesh, ab, point)
  proof if mesh.reads_match and is_ready { split_keeps_sound(was, mesh.records, ab, point) }

  restore_delaunay(edit mesh, ab, 3)
}

// The split leaves a triangle with no area along the edge, and the flip takes it away.
fn insert_on_edge(edit mesh: Mesh, ab: Edge, point: Point) {
  spec was = old mesh.records
  spec abc = was.triangle(ab)
  spec is_ready = was.is_sound() and was.has(ab) and is_on_edge(abc.a, abc.b, point)
  claim if succeeds and mesh.reads_match and is_ready {
    mesh.records.is_sound() and adds_point(was, mesh.records, point)
  }

  claim if mesh.reads_match and is_ready { endless_flips never called }
  claim old mesh.reads_match or not mesh.reads_match

  split(edit mesh, ab, point)
  spec flat = mesh.records
  proof if mesh.reads_match and is_ready {
    d = was.corner(abc.ab.previous())
    prove was.is_linked(ab) and was.is_upright(ab) and was.is_upright(abc.ab)

    // The split halves this triangle, and the flip halves the one across the edge.
    halves_are_upright(abc.a, abc.b, abc.c, point)
    halves_are_upright(abc.b, abc.a, d, point)
    prove can_split(was, ab, point)
    split_keeps_sound(was, flat, ab, point)
    prove flat.corner(abc.ab.previous()) == d
  }

  rim = force_flip(edit mesh, ab)
  proof if mesh.reads_match and is_ready { flip_keeps_sound(flat, mesh.records, ab, rim) }
  restore_delaunay(edit mesh, rim, 4)
}

// Here it's the edge from the point back past the end of the line that has to go.
fn extend_line(edit mesh: Mesh, ab: Edge, point: Point) {
  spec was = old mesh.records
  spec abc = was.triangle(ab)
  spec is_ready = was.is_sound()
    and was.has(ab)
    and abc.c is none
    and abc.b is some(end)
    and is_on_edge(abc.a, point, end)
  claim if succeeds and mesh.reads_match and is_ready {
    mesh.records.is_sound() and adds_point(was, mesh.records, point)
  }

  claim old mesh.reads_match or not mesh.reads_match

  split(edit mesh, ab, point)
  spec flat = mesh.records
  proof if mesh.reads_match and is_ready { split_keeps_sound(was, flat, ab, point) }

  _rim = force_flip(edit mesh, ab.previous())
  proof if mesh.reads_match and is_ready {
    flip_keeps_sound(flat, mesh.records, ab.previous(), _rim)
  }
}

fn insert_without_edges(edit mesh: Mesh, point: Point) {
  spec was = old mesh.records
  claim if succeeds and mesh.reads_match and was.is_sound() { mesh.records.is_sound() }
  claim old mesh.reads_match or not mesh.reads_match

  if mesh.summary.only_point is some(first) and first.at != point.at {
    page = mesh.add_page()
    left = mesh.add_triangle(page, first, point, none)
    right = mesh.add_triangle(page, point, first, none)
    mesh.join(left, right)
    mesh.join(left.next(), right.previous())
    mesh.join(left.previous(), right.next())
    proof if mesh.reads_match and was.is_sound() {
      now = mesh.records
      prove not was.has(left) and not was.has(right) and not same_triangle(left, right)
      prove now.corners_from(left) == (some(first), some(point), none)
      prove now.corners_from(right) == (some(point), some(first), none)
      prove every edge: Edge {
        now.has(edge) == (was.has(edge) or is_in(edge, (left, right, right)))
      }

      prove is_joined(now, left)
      prove is_joined(now, right)
      patch_keeps_links(was, now, (left, right, right))
      upright_from_any_edge(now, left)
      upright_from_any_edge(now, right)
    }

    mesh.summary.only_point = none
    mesh.summary.points = 2
    mesh.summary.start_page = page
  } else {
    mesh.summary.only_point = point
    mesh.summary.points = 1
  }
}

// Every triangle around a point has its own copy of it.
fn set_height(edit mesh: Mesh, start: Edge, point: Point) {
  spec was = old mesh.records
  spec is_ready = was.is_sound() and was.has(start) and was.corner(start)?.at == point.at
  claim if succeeds and mesh.reads_match and is_ready {
    mesh.records.is_sound()
      and adds_point(was, mesh.records, point)
      and only_sets_height(was, mesh.records, point)
  }

  claim mesh.summary == old mesh.summary
  claim old mesh.reads_match or not mesh.reads_match

  if mesh.corner(start) == point { return }

  var spoke = start
  for _ in 0..mesh.step_limit() {
    invariant if mesh.reads_match and is_ready {
      is_part_way_round(was, mesh.records, start, spoke, point)
    }

    spec (before, done) = (mesh.records, spoke)
    mesh.set_corner(spoke, point)
    spoke = mesh.twin(spoke.previous())
    proof if mesh.reads_match and is_ready {
      step_round(was, before, mesh.records, start, done, point)
    }

    if spoke == start { return }
  }

  fail damaged(start, "is in a ring that never closes")
}

// Replaces the edge's triangle with three that meet at the point. Its page needs room for two more.
fn split(edit mesh: Mesh, ab: Edge, point: Point) {
  claim if succeeds and mesh.reads_match and can_split(old mesh.records, ab, point) {
    mesh.records.links_agree() and is_split(old mesh.records, mesh.records, ab, point)
  }

  claim old mesh.reads_match or not mesh.reads_match

  Triangle { a, b, c, bc: across_bc, ca: across_ca, .. } = mesh.triangle(ab)
  mesh.set_corner(ab.previous(), point)
  bc = mesh.add_triangle(ab.page, b, c, point)
  ca = mesh.add_triangle(ab.page, c, a, point)
  mesh.join(bc, across_bc)
  mesh.join(ca, across_ca)
  mesh.join(ab.next(), bc.previous())
  mesh.join(bc.next(), ca.previous())
  mesh.join(ca.next(), ab.previous())
  spec was = old mesh.records
  proof if mesh.reads_match and can_split(was, ab, point) {
    now = mesh.records
    prove is_joined(was, ab)
    prove not same_triangle(across_bc, ab)
      and not same_triangle(across_ca, ab)
      and not same_triangle(was.twin(ab), ab)
    prove not was.has(bc) and not was.has(ca) and not same_triangle(bc, ca)
    prove now.corners_from(ab) == (a, b, some(point))
    prove now.twin(ab) == was.twin(ab) and now.twin(was.twin(ab)) == ab
    prove now.twin(ab.next()) == bc.previous() and now.twin(bc.previous()) == ab.next()

    split_keeps_links(was, now, ab, bc, ca, point)
  }

  mesh.recent = ab
  mesh.summary.points += 1
  mesh.summary.triangles += 1 + real_count(a, b, c)
}

// Goes once around the new point. `start` is one of the `rim_size` edges that face it.
//
// Each flip brings one more triangle into the fan around the point, and none takes one away. So
// there are fewer flips than slots, and only a damaged mesh can reach the limit.
fn restore_delaunay(edit mesh: Mesh, start: Edge, rim_size: Int) {
  spec was = old mesh.records
  spec hub = was.corner(start.previous())
  spec is_ready = was.is_sound() and was.has(start) and 1 <= rim_size <= 4
  claim if mesh.reads_match and is_ready { endless_flips never called }
  claim if succeeds and mesh.reads_match and is_ready {
    mesh.records.is_sound() and mesh.records.has_points_of(was)
  }

  claim old mesh.reads_match or not mesh.reads_match

  var edge = start, unchecked = rim_size
  spec var fan: List<Edge> = []
  for steps in 0..2 * mesh.step_limit() {
    invariant if mesh.reads_match and is_ready {
      mesh.records.is_sound()
        and mesh.records.has_points_of(was)
        and mesh.records.has(edge)
        and mesh.records.corner(edge.previous()) == hub
        and is_fan(mesh.records, fan, hub)
        and 1 <= unchecked == rim_size + 2 * fan.size - steps
    }

    spec before = mesh.records
    near = mesh.triangle(edge)
    far = mesh.triangle(near.ab)
    if needs_flip(near.a, near.b, near.c, far.c) {
      spec flipped = edge
      proof if mesh.reads_match and is_ready {
        prove before.is_linked(edge) and before.is_upright(edge) and before.is_upright(near.ab)
        prove can_flip(before, edge)
      }

      edge = flip(edit mesh, edge, near, far)
      proof if mesh.reads_match and is_ready {
        flip_keeps_sound(before, mesh.records, flipped, edge)
        flip_widens_fan(before, mesh.records, flipped, edge, fan)
      }

      spec fan = fan + [near.ab]
      unchecked += 1
    } else {
      unchecked -= 1
      if unchecked == 0 { return }
      proof if mesh.reads_match and is_ready { prove before.is_linked(edge.next()) }
      edge = near.bc.next()
    }
  }

  proof if mesh.reads_match and is_ready { fan_fits_in_pages(mesh.records, fan, hub) }
  fail endless_flips(start)
}

fn endless_flips(start: Edge) -> Damaged { damaged(start, "starts flips that never end") }
