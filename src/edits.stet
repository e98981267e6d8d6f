// What a split, a flip, a merge and a new height do to the records.
import ./geometry { Location, Point, place_on_edge }
import ./record { Corner, Edge }
import ./soundness {
  Records, adds_point, is_upright, keeps_other_points, same_triangle, upright_from_any_edge,
}

part edit_lemmas

// The point isn't at one of the triangle's corners, so a split makes three real edges.
pub spec fn can_split(records: Records, edge: Edge, point: Point) -> Bool {
  (a, b, c) = records.corners_from(edge)
  records.links_agree()
    and records.has(edge)
    and a?.at != point.at
    and b?.at != point.at
    and c?.at != point.at
}

// The triangle abc has become abp, bcp and cap, where p is the point. Two of those are in records
// that were free, and every other triangle is as it was.
pub spec fn is_split(was: Records, now: Records, ab: Edge, point: Point) -> Bool {
  (a, b, c) = was.corners_from(ab)
  (bc, ca) = (now.twin(ab.next()).next(), now.twin(ab.previous()).previous())
  now.corners_from(ab) == (a, b, some(point))
    and now.corners_from(bc) == (b, c, some(point))
    and now.corners_from(ca) == (c, a, some(point))
    and (now.twin(ab), now.twin(bc), now.twin(ca))
      == (was.twin(ab), was.twin(ab.next()), was.twin(ab.previous()))
    and not was.has(bc)
    and not was.has(ca)
    and (every edge: Edge {
      now.has(edge) == (was.has(edge) or same_triangle(edge, bc) or same_triangle(edge, ca))
    })
    and every edge: Edge {
      if was.has(edge) and not same_triangle(edge, ab) { now.corner(edge) == was.corner(edge) }
    }
}

// The triangles on the edge's two sides have different far corners, so a flip makes a real edge.
pub spec fn can_flip(records: Records, edge: Edge) -> Bool {
  records.links_agree()
    and records.has(edge)
    and records.corner(edge.previous())?.at != records.corner(records.twin(edge).previous())?.at
}

// The triangles abc and bad have become adc and cdb, in the same two records, and every other
// triangle is as it was.
pub spec fn is_flip(was: Records, now: Records, ab: Edge, ad: Edge) -> Bool {
  (a, b, c) = was.corners_from(ab)
  ba = was.twin(ab)
  d = was.corner(ba.previous())
  cd = now.twin(ad.next())
  now.corners_from(ad) == (a, d, c)
    and now.corners_from(cd) == (c, d, b)
    and ((same_triangle(ad, ab) and same_triangle(cd, ba))
      or (same_triangle(ad, ba) and same_triangle(cd, ab)))
    and now.has_slots_of(was)
    and every edge: Edge {
      same_triangle(edge, ab) or same_triangle(edge, ba) or now.corner(edge) == was.corner(edge)
    }
}

// Three triangles go all the way round the corner that the edge starts from.
pub spec fn can_merge(records: Records, hp: Edge) -> Bool {
  hq = records.twin(hp.previous())
  hr = records.twin(hq.previous())
  records.links_agree() and records.has(hp) and records.twin(hr.previous()) == hp
}

// The triangles hpq, hqr and hrp have become rpq, in the first one's record, with the neighbors
// that they had. Every other triangle is as it was.
pub spec fn is_merge(was: Records, now: Records, hp: Edge) -> Bool {
  hq = was.twin(hp.previous())
  hr = was.twin(hq.previous())
  (rq, pr) = (was.twin(hq.next()), was.twin(hr.next()))
  linked = was.with_twin(hp, pr).with_twin(pr, hp).with_twin(hp.previous(), rq)
  now.has_corners_of(was.with_corner(hp, was.corner(hr.next())))
    and now.has_twins_of(linked.with_twin(rq, hp.previous()))
    and every edge: Edge {
      now.has(edge)
        == (was.has(edge) and not same_triangle(edge, hq) and not same_triangle(edge, hr))
    }
}

// No link or triangle changes, and nor does any corner but those at the point's location.
pub spec fn only_sets_height(was: Records, now: Records, point: Point) -> Bool {
  now.has_slots_of(was) and now.has_twins_of(was) and every edge: Edge {
    now.corner(edge) == was.corner(edge)
      or (now.corner(edge) == point and was.corner(edge)?.at == point.at)
  }
}

pub spec fn is_on_edge(a: Corner, b: Corner, point: Point) -> Bool {
  (a, b) is (some(from), some(to)) and geometry.is_between(from.at, to.at, point.at)
}

// For a ghost, this is being in front of its edge of the boundary.
pub spec fn is_inside(a: Corner, b: Corner, c: Corner, point: Point) -> Bool {
  a is not none
    and b is not none
    and is_upright(a, b, point)
    and is_upright(b, c, point)
    and is_upright(c, a, point)
}
