// What a mesh's records hold, as proofs see it, and the rules that they have to keep.
import ./mesh { Triangle, has_slot }
import ./page { PageNumber }
import ./record { Corner, Edge }

// Every record of a mesh at once, whether it's in memory or on the disk.
pub spec data Records {
  page_count: Int,
  bitmaps: SpecMap<PageNumber, u64> = SpecMap(),
  corners: SpecMap<Edge, Corner> = SpecMap(),
  twins: SpecMap<Edge, Edge> = SpecMap(),
}

pub spec fn Records.used_slots(self, page: PageNumber) -> u64 { @bitmaps.get(page) else 0 }

// The edge's triangle is in use.
pub spec fn Records.has(self, edge: Edge) -> Bool {
  1 <= edge.page < @page_count and has_slot(@used_slots(edge.page), edge.slot)
}

pub spec fn Records.corner(self, edge: Edge) -> Corner { @corners.get(edge) else none }

pub spec fn Records.twin(self, edge: Edge) -> Edge { @twins.get(edge) else edge }

pub spec fn Records.triangle(self, edge: Edge) -> Triangle {
  Triangle {
    a: @corner(edge),
    b: @corner(edge.next()),
    c: @corner(edge.previous()),
    ab: @twin(edge),
    bc: @twin(edge.next()),
    ca: @twin(edge.previous()),
  }
}

// Every edge joins two different places. It has a twin that links back to it, and that runs the
// other way between the same two points, with the same heights.
pub spec fn Records.links_agree(self) -> Bool {
  every edge: Edge {
    if @has(edge) {
      twin = @twin(edge)
      @has(twin)
        and @twin(twin) == edge
        and @corner(twin) == @corner(edge.next())
        and @corner(edge)?.at != @corner(edge.next())?.at
    }
  }
}
