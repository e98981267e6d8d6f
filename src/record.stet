// How triangles are laid out in a page.
//
// A page has 64 slots, and then a bitmap of the ones in use. A slot holds a triangle's three edges,
// counterclockwise. An edge holds the corner that it starts at, and a link to its twin, which is
// the same edge in the neighboring triangle. Corners are stored in full and not by reference, so a
// step of a walk needs only one page, and moving a triangle changes only three links.
//
// A page with no slot in use is free. After its bitmap is the number of the next free page, or 0.
import ./geometry { Coordinate, Height, Location, Point, max_coordinate, max_height }
import ./page { Damaged, PageNumber, body_size, page_size }

pub const slots_per_page = 64

const edge_size = 21  // x and y in 6 bytes each, the height in 4, and the link in 5
const bitmap_at = slots_per_page * 3 * edge_size
const next_free_at = bitmap_at + 8
const no_height: u32 = 0xffff_ffff

expect next_free_at + 4 <= body_size

pub type Slot = Int where 0 <= it < slots_per_page
pub type Side = Int where 0 <= it < 3

// The address of one edge of one triangle.
pub data Edge { page: PageNumber, slot: Slot, side: Side }

pub fn Edge.next(self) -> Edge {
  Edge { ..self, side: if @side == 2 { 0 } else { @side + 1 } }
}

pub fn Edge.previous(self) -> Edge {
  Edge { ..self, side: if @side == 0 { 2 } else { @side - 1 } }
}

fn Edge.offset(self) -> Int { (@slot * 3 + @side) * edge_size }

// None is the corner at infinity. Each edge of the boundary has a ghost triangle on its outer side,
// with that as its third corner, so every edge has a twin.
pub type Corner = Point?

// Each write below claims that it reads back, and that everything else reads as it did before.
spec fn is_same_place(a: Edge, b: Edge) -> Bool { a.slot == b.slot and a.side == b.side }

spec fn keeps_corner(before: [u8], after: [u8], edge: Edge) -> Bool {
  require before.size == page_size, after.size == page_size

  if corner_at(before, edge) returns corner { corner_at(after, edge) returns corner }
}

spec fn keeps_twin(before: [u8], after: [u8], edge: Edge) -> Bool {
  require before.size == page_size, after.size == page_size

  if twin_at(before, edge) returns twin { twin_at(after, edge) returns twin }
}

pub fn has_slot(used: u64, slot: Slot) -> Bool { ((used >> slot) & 1) == 1 }

pub fn used_slots(page: [u8]) -> u64 {
  require page.size == page_size

  page.load_le64(bitmap_at)
}

pub fn set_used_slots(edit page: [u8], used: u64) {
  require page.size == page_size

  claim used_slots(page) == used
  claim every other: Edge {
    keeps_corner(old page, page, other) and keeps_twin(old page, page, other)
  }

  page.store_le64(bitmap_at, used)
}

pub fn next_free(page: [u8]) -> PageNumber? {
  require page.size == page_size

  number = Int(page.load_le32(next_free_at))
  if number == 0 { none } else { number }
}

pub fn set_next_free(edit page: [u8], next: PageNumber?) {
  require page.size == page_size

  claim (next == 0 or next_free(page) == next) and used_slots(page) == used_slots(old page)
  claim every other: Edge {
    keeps_corner(old page, page, other) and keeps_twin(old page, page, other)
  }

  page.store_le32(next_free_at, u32(next else 0))
}

// Numbers are stored as their distance from the lowest that's allowed.
pub inline fn corner_at(page: [u8], edge: Edge) -> Corner {
  require page.size == page_size

  at = edge.offset()
  stored_height = page.load_le32(at + 12)
  if stored_height == no_height { return none }
  if Coordinate.of(load_48(page, at) - max_coordinate) is some(x)
      and Coordinate.of(load_48(page, at + 6) - max_coordinate) is some(y)
      and Height.of(Int(stored_height) - max_height) is some(height) {
    return Point { at: Location { x, y }, height }
  }

  fail damaged(edge, "has a corner that's out of range")
}

pub fn set_corner_at(edit page: [u8], edge: Edge, corner: Corner) {
  require page.size == page_size

  claim corner_at(page, edge) == corner and used_slots(page) == used_slots(old page)
  claim every other: Edge { keeps_twin(old page, page, other) }
  claim every other: Edge {
    is_same_place(other, edge) or keeps_corner(old page, page, other)
  }

  at = edge.offset()
  if corner is some(point) {
    store_48(edit page, at, point.at.x + max_coordinate)
    store_48(edit page, at + 6, point.at.y + max_coordinate)
    page.store_le32(at + 12, u32(point.height + max_height))
  } else {
    page.store_le32(at + 12, no_height)
  }
}

pub inline fn twin_at(page: [u8], edge: Edge) -> Edge {
  require page.size == page_size

  at = edge.offset()
  place = Int(page[at + 20])
  side = Side.of(place % 4) else fail damaged(edge, "has a link to a fourth side")
  Edge { page: Int(page.load_le32(at + 16)), slot: place / 4, side }
}

pub fn set_twin_at(edit page: [u8], edge: Edge, twin: Edge) {
  require page.size == page_size

  claim twin_at(page, edge) == twin and used_slots(page) == used_slots(old page)
  claim every other: Edge { keeps_corner(old page, page, other) }
  claim every other: Edge {
    is_same_place(other, edge) or keeps_twin(old page, page, other)
  }

  at = edge.offset()
  page.store_le32(at + 16, u32(twin.page))
  page[at + 20] = u8(twin.slot * 4 + twin.side)
}

pub fn damaged(edge: Edge, problem: Str) -> Damaged {
  Damaged { problem: "triangle {edge.slot} of page {edge.page} {problem}" }
}

fn load_48(page: [u8], at: Int) -> Int {
  Int(page.load_le32(at)) + Int(page.load_le16(at + 4)) * (1 << 32)
}

fn store_48(edit page: [u8], at: Int, number: Int) {
  page.store_le32(at, u32(number % (1 << 32)))
  page.store_le16(at + 4, u16(number / (1 << 32)))
}

// 1 for a real triangle, and 0 for a ghost.
pub fn real_count(a: Corner, b: Corner, c: Corner) -> Int {
  Int(a is not none and b is not none and c is not none)
}
