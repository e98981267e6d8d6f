// What a mesh's records hold, as proofs see it, and the rules that they have to keep.
import ./geometry { Location, Point, double_area }
import ./mesh { Triangle }
import ./page { PageNumber }
import ./record { Corner, Edge, has_slot }

// Every record of a mesh at once, whether it's in memory or on the disk.
pub spec data Records {
  page_count: Int,
  bitmaps: SpecMap<PageNumber, u64> = SpecMap(),
  corners: SpecMap<Edge, Corner> = SpecMap(),
  twins: SpecMap<Edge, Edge> = SpecMap(),
}

pub spec fn Records.used_slots(self, page: PageNumber) -> u64 {
  opaque
  @bitmaps.get(page) else 0
}

pub spec fn Records.corner(self, edge: Edge) -> Corner {
  opaque
  @corners.get(edge) else none
}

pub spec fn Records.twin(self, edge: Edge) -> Edge {
  opaque
  @twins.get(edge) else edge
}

pub spec fn same_triangle(a: Edge, b: Edge) -> Bool { a.page == b.page and a.slot == b.slot }

// The edge's triangle is in use.
pub spec fn Records.has(self, edge: Edge) -> Bool {
  1 <= edge.page < @page_count and has_slot(@used_slots(edge.page), edge.slot)
}

pub spec fn Records.has_slots_of(self, other: Records) -> Bool {
  @page_count == other.page_count
    and every page: PageNumber { @used_slots(page) == other.used_slots(page) }
}

pub spec fn Records.has_corners_of(self, other: Records) -> Bool {
  every edge: Edge { @corner(edge) == other.corner(edge) }
}

pub spec fn Records.has_twins_of(self, other: Records) -> Bool {
  every edge: Edge { @twin(edge) == other.twin(edge) }
}

pub spec fn Records.with_corner(self, edge: Edge, corner: Corner) -> Records {
  opaque

  claim result.has_slots_of(self) and result.has_twins_of(self)
  claim every other: Edge {
    result.corner(other) == if other == edge { corner } else { @corner(other) }
  }

  Records { ..self, corners: @corners.with_entry(edge, corner) }
}

pub spec fn Records.with_twin(self, edge: Edge, twin: Edge) -> Records {
  opaque

  claim result.has_slots_of(self) and result.has_corners_of(self)
  claim every other: Edge {
    result.twin(other) == if other == edge { twin } else { @twin(other) }
  }

  Records { ..self, twins: @twins.with_entry(edge, twin) }
}

pub spec fn Records.with_slots(self, page: PageNumber, used: u64) -> Records {
  opaque

  claim result.page_count == @page_count
    and result.has_corners_of(self)
    and result.has_twins_of(self)
  claim every other: PageNumber {
    result.used_slots(other) == if other == page { used } else { @used_slots(other) }
  }

  Records { ..self, bitmaps: @bitmaps.with_entry(page, used) }
}

pub spec fn Records.with_page(self, page: PageNumber) -> Records {
  opaque

  claim result.page_count == page + 1 and result.has_corners_of(self) and result.has_twins_of(self)
  claim every other: PageNumber {
    result.used_slots(other) == if other == page { 0 } else { @used_slots(other) }
  }

  Records { ..self, page_count: page + 1, bitmaps: @bitmaps.with_entry(page, 0) }
}

pub spec fn Records.triangle(self, edge: Edge) -> Triangle {
  Triangle {
    a: @corner(edge),
    b: @corner(edge.next()),
    c: @corner(edge.previous()),
    ab: @twin(edge),
    bc: @twin(edge.next()),
    ca: @twin(edge.previous()),
  }
}

// The edge joins two different places. It has a twin that links back to it, and that runs the other
// way between the same two points, with the same heights.
pub spec fn Records.is_linked(self, edge: Edge) -> Bool {
  twin = @twin(edge)
  @has(twin)
    and @twin(twin) == edge
    and @corner(twin) == @corner(edge.next())
    and @corner(twin.next()) == @corner(edge)
    and @corner(edge)?.at != @corner(edge.next())?.at
}

pub spec fn Records.links_agree(self) -> Bool {
  every edge: Edge {
    if @has(edge) { @is_linked(edge) }
  }
}

// The corners run counterclockwise, around some area. A ghost has no area to ask about.
pub spec fn is_upright(a: Corner, b: Corner, c: Corner) -> Bool {
  if (a, b, c) is (some(p), some(q), some(r)) { double_area(p.at, q.at, r.at) > 0 }
}

pub spec fn Records.corners_from(self, edge: Edge) -> (Corner, Corner, Corner) {
  (@corner(edge), @corner(edge.next()), @corner(edge.previous()))
}

pub spec fn Records.is_upright(self, edge: Edge) -> Bool {
  is_upright(@corner(edge), @corner(edge.next()), @corner(edge.previous()))
}

// The edge's own triangle may be flat, as one is between a split and the flip that takes it away.
pub spec fn Records.is_sound_except(self, flat: Edge) -> Bool {
  @links_agree() and every edge: Edge {
    if @has(edge) and not same_triangle(edge, flat) { @is_upright(edge) }
  }
}

pub proof fn upright_from_any_edge(records: Records, first: Edge) {
  require records.is_upright(first)

  claim every edge: Edge {
    if same_triangle(edge, first) { records.is_upright(edge) }
  }
}

// The links agree, and no triangle is folded over or flat.
pub spec fn Records.is_sound(self) -> Bool {
  @links_agree() and every edge: Edge {
    if @has(edge) { @is_upright(edge) }
  }
}

// A new model has only its header.
pub proof fn new_model_is_sound(records: Records) {
  require records.page_count == 1

  claim records.is_sound()
}

pub spec fn Records.has_point(self, point: Point) -> Bool {
  any edge: Edge { @has(edge) and @corner(edge) == point }
}

pub spec fn Records.has_points_of(self, other: Records) -> Bool {
  every point: Point { @has_point(point) == other.has_point(point) }
}

// The point is stored, and at any other location no point has come, gone or changed its height.
pub spec fn adds_point(was: Records, now: Records, point: Point) -> Bool {
  now.has_point(point) and every other: Point {
    other.at == point.at or now.has_point(other) == was.has_point(other)
  }
}

// At any other location, no point has come, gone or changed its height.
pub spec fn keeps_other_points(was: Records, now: Records, at: Location) -> Bool {
  every other: Point {
    other.at == at or now.has_point(other) == was.has_point(other)
  }
}

// The mesh is still sound, and has the same points with the same heights.
pub spec fn is_rearranged(was: Records, now: Records) -> Bool {
  now.is_sound() and now.has_points_of(was)
}
