import codec
import ./page { Page }

test "each edge reads back what was last stored in it" (
  writes: List<(Edge, Corner, Edge)>,
  used: u64,
) {
  var page = Page.blank(1).bytes, model = Map<(Int, Int), (Edge, Corner, Edge)>()
  set_used_slots(edit page, used)
  for (edge, corner, twin) in writes {
    set_corner_at(edit page, edge, corner)
    set_twin_at(edit page, edge, twin)
    model[(edge.slot, edge.side)] = (edge, corner, twin)
  }

  for _, (edge, corner, twin) in model {
    expect corner_at(page, edge) == corner and twin_at(page, edge) == twin
  }

  expect used_slots(page) == used
}

test "the layout stays as saved models have it" {
  var page = Page.blank(1).bytes
  edge = Edge { page: 1, slot: 1, side: 1 }
  set_corner_at(edit page, edge, Point { at: Location { x: 1, y: -1 }, height: 2 })
  set_twin_at(edit page, edge, Edge { page: 0x0102, slot: 63, side: 2 })
  expect codec.hex(page[84..105]) == "0110a5d4e800" + "ff0fa5d4e800" + "02ca9a3b" + "02010000fe"
}

test "numbers that this program can't have written are damage" {
  page = List.filled(page_size, u8(0x7f))
  edge = Edge { page: 1, slot: 0, side: 0 }
  expect corner_at(page, edge) fails Damaged { .. }
  expect twin_at(page, edge) fails Damaged { .. }
}
