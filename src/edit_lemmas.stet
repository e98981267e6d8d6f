// Why those edits keep the links agreeing, the triangles upright and the points in place, and why
// the flips end.
part of edits

// Three edges, which stand for their triangles. One may be repeated.
pub type Patch = (Edge, Edge, Edge)

pub spec fn is_in(edge: Edge, patch: Patch) -> Bool {
  same_triangle(edge, patch.0) or same_triangle(edge, patch.1) or same_triangle(edge, patch.2)
}

// All three of the triangle's links agree.
pub spec fn is_joined(records: Records, edge: Edge) -> Bool {
  records.has(edge)
    and records.is_linked(edge)
    and records.is_linked(edge.next())
    and records.is_linked(edge.previous())
}

// The edge was a neighbor of the patch, and still is.
spec fn stays_on_rim(now: Records, patch: Patch, edge: Edge) -> Bool {
  is_in(edge, patch) or (is_in(now.twin(edge), patch) and now.twin(now.twin(edge)) == edge)
}

pub spec fn keeps_rim(was: Records, now: Records, patch: Patch, edge: Edge) -> Bool {
  if was.has(edge) {
    stays_on_rim(now, patch, was.twin(edge))
      and stays_on_rim(now, patch, was.twin(edge.next()))
      and stays_on_rim(now, patch, was.twin(edge.previous()))
  }
}

// After a change to a few triangles, only their links have to be looked at.
pub proof fn patch_keeps_links(was: Records, now: Records, patch: Patch) {
  require was.links_agree()
  require is_joined(now, patch.0), is_joined(now, patch.1), is_joined(now, patch.2)
  require keeps_rim(was, now, patch, patch.0),
    keeps_rim(was, now, patch, patch.1),
    keeps_rim(was, now, patch, patch.2)
  require every edge: Edge { is_in(edge, patch) or now.has(edge) == was.has(edge) }
  require every edge: Edge { is_in(edge, patch) or now.corner(edge) == was.corner(edge) }
  require every edge: Edge {
    if was.has(edge) and not is_in(edge, patch) and not is_in(was.twin(edge), patch) {
      now.twin(edge) == was.twin(edge)
    }
  }

  claim now.links_agree()

  prove every edge: Edge {
    if is_in(edge, patch) { now.has(edge) and now.is_linked(edge) }
  }

  prove every edge: Edge {
    if now.has(edge) { now.is_linked(edge) }
  } by {
    if not is_in(edge, patch) {
      prove was.is_linked(edge)
      if is_in(was.twin(edge), patch) {
        prove stays_on_rim(now, patch, edge)
        prove now.is_linked(now.twin(edge))
      }
    }
  }
}

spec fn are_twins(records: Records, first: Edge, second: Edge) -> Bool {
  records.twin(first) == second and records.twin(second) == first
}

pub proof fn split_keeps_links(
  was: Records,
  now: Records,
  ab: Edge,
  bc: Edge,
  ca: Edge,
  point: Point,
) {
  spec abc = was.triangle(ab)
  spec patch = (ab, bc, ca)

  require can_split(was, ab, point), not was.has(bc), not was.has(ca)
  require now.corners_from(ab) == (abc.a, abc.b, some(point))
  require now.corners_from(bc) == (abc.b, abc.c, some(point))
  require now.corners_from(ca) == (abc.c, abc.a, some(point))
  require are_twins(now, ab, abc.ab), are_twins(now, bc, abc.bc), are_twins(now, ca, abc.ca)
  require are_twins(now, ab.next(), bc.previous()),
    are_twins(now, bc.next(), ca.previous()),
    are_twins(now, ca.next(), ab.previous())
  require every edge: Edge {
    now.has(edge) == (was.has(edge) or same_triangle(edge, bc) or same_triangle(edge, ca))
  }

  require every edge: Edge { is_in(edge, patch) or now.corner(edge) == was.corner(edge) }
  require every edge: Edge {
    is_in(edge, patch) or edge == abc.bc or edge == abc.ca or now.twin(edge) == was.twin(edge)
  }

  claim now.links_agree() and is_split(was, now, ab, point)

  prove is_joined(was, ab)
  prove not is_in(abc.ab, patch) and not is_in(abc.bc, patch) and not is_in(abc.ca, patch)
  prove now.is_linked(ab)
  prove now.is_linked(bc)
  prove now.is_linked(ca)
  prove now.is_linked(ab.next()) and now.is_linked(bc.previous())
  prove now.is_linked(bc.next()) and now.is_linked(ca.previous())
  prove now.is_linked(ca.next()) and now.is_linked(ab.previous())
  patch_keeps_links(was, now, patch)
}

pub proof fn split_keeps_sound(was: Records, now: Records, ab: Edge, point: Point) {
  spec abc = was.triangle(ab)

  require was.is_sound(), was.has(ab), now.links_agree(), is_split(was, now, ab, point)
  require is_upright(abc.b, abc.c, point), is_upright(abc.c, abc.a, point)

  claim now.is_sound_except(ab)
  claim if is_upright(abc.a, abc.b, point) { now.is_sound() }
  claim adds_point(was, now, point)

  split_adds_point(was, now, ab, point)

  // The two new triangles are upright for the same reason.
  upright_from_any_edge(now, now.twin(ab.next()).next())          // bcp
  upright_from_any_edge(now, now.twin(ab.previous()).previous())  // cap
}

pub proof fn flip_keeps_sound(was: Records, now: Records, ab: Edge, ad: Edge) {
  spec abc = was.triangle(ab)
  spec d = was.corner(abc.ab.previous())

  require was.is_sound_except(ab), was.has(ab), now.links_agree(), is_flip(was, now, ab, ad)
  require is_upright(abc.a, d, abc.c), is_upright(abc.c, d, abc.b)

  claim now.is_sound()
  claim now.has_points_of(was)

  flip_keeps_points(was, now, ab, ad)
  upright_from_any_edge(now, ad)
  upright_from_any_edge(now, now.twin(ad.next()))
}

// If only one of a flip's triangles is known to be upright, only the other can be folded.
pub proof fn flip_folds_one(was: Records, now: Records, ab: Edge, ad: Edge) {
  spec abc = was.triangle(ab)

  require was.is_sound(), was.has(ab), now.links_agree(), is_flip(was, now, ab, ad)
  require is_upright(abc.c, was.corner(abc.ab.previous()), abc.b)

  claim now.is_sound_except(ad)
  claim now.has_points_of(was)

  flip_keeps_points(was, now, ab, ad)
  upright_from_any_edge(now, now.twin(ad.next()))
}

pub proof fn merge_keeps_links(was: Records, now: Records, hp: Edge) {
  require can_merge(was, hp), is_merge(was, now, hp)

  claim now.links_agree()

  hq = was.twin(hp.previous())
  hr = was.twin(hq.previous())
  patch = (hp, hq, hr)
  prove is_joined(was, hp)
  prove is_joined(was, hq)
  prove is_joined(was, hr)
  prove not same_triangle(hp, hq) and not same_triangle(hq, hr) and not same_triangle(hr, hp)
  prove not is_in(was.twin(hp.next()), patch)
  prove not is_in(was.twin(hq.next()), patch)
  prove not is_in(was.twin(hr.next()), patch)
  prove now.is_linked(hp)
  prove now.is_linked(hp.next())
  prove now.is_linked(hp.previous())
  prove every edge: Edge {
    if now.has(edge) { now.is_linked(edge) }
  } by {
    if not is_in(edge, patch) {
      // Only the three outer edges have twins outside the patch.
      prove was.is_linked(edge)
      if is_in(was.twin(edge), patch) {
        prove was.twin(edge) == hp.next()
          or was.twin(edge) == hq.next()
          or was.twin(edge) == hr.next()
      }
    }
  }
}

pub proof fn merge_keeps_sound(was: Records, now: Records, hp: Edge, hub: Location) {
  require was.is_sound_except(hp), can_merge(was, hp), is_merge(was, now, hp), now.is_upright(hp)
  require was.corner(hp)?.at == hub

  claim now.is_sound()
  claim keeps_other_points(was, now, hub)

  merge_keeps_links(was, now, hp)
  upright_from_any_edge(now, hp)
  merge_keeps_points(was, now, hp, hub)
}

proof fn merge_keeps_points(was: Records, now: Records, hp: Edge, hub: Location) {
  require can_merge(was, hp), is_merge(was, now, hp), was.corner(hp)?.at == hub

  claim keeps_other_points(was, now, hub)

  hq = was.twin(hp.previous())
  hr = was.twin(hq.previous())
  prove is_joined(was, hp)
  prove is_joined(was, hq)
  prove is_joined(was, hr)
  prove not same_triangle(hp, hq) and not same_triangle(hr, hp)

  // Apart from the hub, the three old triangles have just the new one's corners.
  corners_are_points(was, hp)
  corners_are_points(was, hq)
  corners_are_points(was, hr)
  corners_are_points(now, hp)
  prove every edge: Edge {
    if was.has(edge) and was.corner(edge) is some(point) { point.at == hub or now.has_point(point) }
  }

  prove every edge: Edge {
    if now.has(edge) and now.corner(edge) is some(point) { was.has_point(point) }
  }
}

// A point on an edge makes two upright triangles of the one beside it.
pub proof fn halves_are_upright(a: Corner, b: Corner, c: Corner, point: Point) {
  require is_upright(a, b, c), is_on_edge(a, b, point)

  claim is_upright(b, c, point) and is_upright(c, a, point) and c?.at != point.at

  if (a, b, c) is (some(p), some(q), some(r)) { place_on_edge(p.at, q.at, r.at, point.at) }
}

spec fn touches(records: Records, edge: Edge, corner: Corner) -> Bool {
  (a, b, c) = records.corners_from(edge)
  a == corner or b == corner or c == corner
}

proof fn corners_are_points(records: Records, first: Edge) {
  require records.has(first)

  claim every edge: Edge {
    if same_triangle(edge, first) { touches(records, first, records.corner(edge)) }
  }

  claim every point: Point {
    if touches(records, first, point) { records.has_point(point) }
  }
}

proof fn split_adds_point(was: Records, now: Records, ab: Edge, point: Point) {
  require was.has(ab), is_split(was, now, ab, point)

  claim adds_point(was, now, point)

  corners_are_points(was, ab)
  corners_are_points(now, ab)
  corners_are_points(now, now.twin(ab.next()).next())
  corners_are_points(now, now.twin(ab.previous()).previous())
}

proof fn flip_keeps_points(was: Records, now: Records, ab: Edge, ad: Edge) {
  require was.links_agree(), was.has(ab), is_flip(was, now, ab, ad)

  claim now.has_points_of(was)

  (ba, cd) = (was.twin(ab), now.twin(ad.next()))
  prove was.is_linked(ab)
  corners_are_points(was, ab)
  corners_are_points(was, ba)
  corners_are_points(now, ad)
  corners_are_points(now, cd)
  prove every edge: Edge {
    if was.has(edge) and was.corner(edge) is some(point) { now.has_point(point) }
  }

  prove every edge: Edge {
    if now.has(edge) and now.corner(edge) is some(point) { was.has_point(point) }
  }
}

// These are different triangles, and each has the hub as a corner.
pub spec fn is_fan(records: Records, fan: [Edge], hub: Corner) -> Bool {
  (every edge in fan { records.has(edge) and touches(records, edge, hub) })
    and every j in 0..fan.size {
      every i in 0..j { not same_triangle(fan[i], fan[j]) }
    }
}

// Flipping an edge that faces the hub brings one more triangle into its fan.
pub proof fn flip_widens_fan(was: Records, now: Records, ab: Edge, ad: Edge, fan: [Edge]) {
  spec hub = was.corner(ab.previous())

  require can_flip(was, ab), is_flip(was, now, ab, ad), is_fan(was, fan, hub)

  claim is_fan(now, fan + [was.twin(ab)], hub)

  ba = was.twin(ab)
  prove is_joined(was, ab)
  prove every edge: Edge {
    if same_triangle(edge, ab) or same_triangle(edge, ba) { touches(now, edge, hub) }
  }

  prove every edge in fan { now.has(edge) and touches(now, edge, hub) }
}

spec fn slot_number(edge: Edge) -> Int { edge.page * record.slots_per_page + edge.slot }

pub proof fn fan_fits_in_pages(records: Records, fan: [Edge], hub: Corner) {
  require is_fan(records, fan, hub), records.page_count >= 1

  claim fan.size <= record.slots_per_page * (records.page_count - 1)

  pigeonhole_in_range(
    fan,
    edge => slot_number(edge),
    record.slots_per_page,
    record.slots_per_page * records.page_count,
  )
}

// The copies of the point from `start` up to `spoke` have their new height, so neighbors can only
// disagree at the two ends of that run.
pub spec fn is_part_way_round(
  was: Records,
  now: Records,
  start: Edge,
  spoke: Edge,
  point: Point,
) -> Bool {
  only_sets_height(was, now, point)
    and was.has(spoke)
    and was.corner(spoke)?.at == point.at
    and (spoke == start
      or (now.corner(start) == point and now.corner(was.twin(spoke).next()) == point))
    and every edge: Edge {
      if was.has(edge) and edge != start and edge != spoke {
        now.corner(was.twin(edge).next()) == now.corner(edge)
      }
    }
}

pub proof fn step_round(
  was: Records,
  before: Records,
  now: Records,
  start: Edge,
  spoke: Edge,
  point: Point,
) {
  spec next = was.twin(spoke.previous())

  require was.is_sound(), was.has(start), is_part_way_round(was, before, start, spoke, point)
  require identical(now, before.with_corner(spoke, point))

  claim is_part_way_round(was, now, start, next, point) and now.corner(start) == point
  claim if next == start { now.is_sound() }

  prove was.is_linked(spoke.previous())
  prove was.twin(next).next() == spoke
  prove every edge: Edge {
    if was.has(edge) and was.twin(edge).next() == spoke { edge == next }
  }

  if next == start { same_heights_are_sound(was, now, point) }
}

proof fn same_heights_are_sound(was: Records, now: Records, point: Point) {
  require was.is_sound(), only_sets_height(was, now, point)
  require every edge: Edge {
    if was.has(edge) { now.corner(was.twin(edge).next()) == now.corner(edge) }
  }

  claim now.is_sound()
}
