// The triangles of a model, as records that can be read, linked, added and removed.
import bytes { Bytes }
import ./audit { audit }
import ./cut { Cut, cut_keeps_sound }
import ./geometry { Location, Point }
import ./page { Damaged, PageNumber }
import ./page_cache { Capacity, PageCache }
import ./page_file { Access, PageFile }
import ./record { Corner, Edge, Slot, damaged, has_slot }
import ./soundness { Records, same_triangle }

pub data Summary {
  points: Size = 0,
  triangles: Size = 0,  // not counting ghosts, so it's 0 while all the points are on one line
  only_point: Point? = none,  // one point has no edge to be stored in
  start_page: PageNumber = 1,  // a page that has a triangle, if any has
  first_free: PageNumber? = none,  // the head of a list of all the pages that have none
}

Summary is Bytes { is_saved = true }

// A triangle as seen from one of its edges, which runs from `a` to `b`. `ab`, `bc` and `ca` are the
// twins of its edges.
pub data Triangle { a: Corner, b: Corner, c: Corner, ab: Edge, bc: Edge, ca: Edge }

pub type Mesh {
  pages: PageCache,
  pub summary: Summary,
  pub recent: Edge? = none,    // where the next walk starts
  pub steps_walked: Size = 0,  // by all walks, since the mesh was opened

  // A proof can't see into the file, so it follows each write in `records`. `reads_match` says that
  // every read so far has agreed with that, and is the condition of the claims about the mesh. They
  // hold whatever `records` starts as, so they hold of what a model really has when it's opened.
  pub readonly records: ProofOnly<Records>,
  pub readonly reads_match: ProofOnly<Bool> = proof_only(true),
}
  claim @records.page_count == @pages.page_count
  claim every method { old @reads_match or not @reads_match }

pub fn create(path: Path) { page_file.create(path, bytes.encode(Summary {})) }

pub fn Mesh.open(path: Path, access: Access, cache_pages: Capacity) -> Mesh {
  claim before PageCache.new(_, capacity) { capacity == cache_pages }

  var opened = page_file.open(path, access)
  loop {
    match take opened {
      :ready(file) => return Mesh.in_file(file, cache_pages)
      :in_doubt(file) => {
        var doubtful = Mesh.in_file(file, cache_pages)
        _ = audit(edit doubtful)
        opened = (take doubtful.pages).into_file().confirm_undo(path, access)
      }
    }
  }
}

fn Mesh.in_file(take file: PageFile, cache_pages: Capacity) -> Mesh {
  summary = bytes.try_decode<Summary>(file.root())
    else fail Damaged { problem: "the summary is unreadable" }
  pages = PageCache.new(file, cache_pages)
  spec page_count = pages.page_count
  Mesh { pages, summary, records: proof_only(Records { page_count }) }
}

pub fn Mesh.commit(take self) { (take @pages).commit(bytes.encode(@summary)) }

pub fn Mesh.abandon(take self) { (take @pages).into_file().abandon() }

// The number of pages, including the header. Triangles are in the rest.
pub fn Mesh.page_count(self) -> Int { @pages.page_count }

// The pages have room for fewer triangles than this, so no walk or loop in a sound mesh is as long.
pub fn Mesh.step_limit(self) -> Int {
  claim result == record.slots_per_page * @records.page_count

  record.slots_per_page * @pages.page_count
}

pub fn Mesh.pages_read(self) -> Size { @pages.pages_read }

// Every link is read through this, so one that leads nowhere is caught before it's used.
inline fn Mesh.view<T: Owned>(edit self, edge: Edge, f: fn([u8]) -> T fails Damaged) -> T {
  if not 1 <= edge.page < @pages.page_count { fail damaged(edge, "is linked to, but is missing") }
  @pages.view(edge.page, page => {
    if not has_slot(record.used_slots(page), edge.slot) {
      fail damaged(edge, "is linked to, but is missing")
    }

    f(page)
  })
}

pub inline fn Mesh.triangle(edit self, edge: Edge) -> Triangle {
  claim identical(@records, old @records)
  claim if succeeds and @reads_match { @records.has(edge) and result == @records.triangle(edge) }

  found = @view(edge, page => Triangle {
    a: record.corner_at(page, edge),
    b: record.corner_at(page, edge.next()),
    c: record.corner_at(page, edge.previous()),
    ab: record.twin_at(page, edge),
    bc: record.twin_at(page, edge.next()),
    ca: record.twin_at(page, edge.previous()),
  })

  @note_read(proof_only(@records.has(edge) and found == @records.triangle(edge)))
  found
}

// The corner that the edge starts at.
pub fn Mesh.corner(edit self, edge: Edge) -> Corner {
  claim identical(@records, old @records)
  claim if succeeds and @reads_match { @records.has(edge) and result == @records.corner(edge) }

  found = @view(edge, page => record.corner_at(page, edge))
  @note_read(proof_only(@records.has(edge) and found == @records.corner(edge)))
  found
}

pub fn Mesh.twin(edit self, edge: Edge) -> Edge {
  claim identical(@records, old @records)
  claim if succeeds and @reads_match { @records.has(edge) and result == @records.twin(edge) }

  found = @view(edge, page => record.twin_at(page, edge))
  @note_read(proof_only(@records.has(edge) and found == @records.twin(edge)))
  found
}

pub fn Mesh.used_slots(edit self, number: PageNumber) -> u64 {
  claim identical(@records, old @records)
  claim if succeeds and @reads_match { result == @records.used_slots(number) }

  found = @pages.view(number, page => record.used_slots(page))
  @note_read(proof_only(found == @records.used_slots(number)))
  found
}

inline fn Mesh.note_read(edit self, matches: ProofOnly<Bool>) {
  @reads_match = proof_only(@reads_match and matches)
}

pub inline fn Mesh.set_corner(edit self, edge: Edge, corner: Corner) {
  claim if succeeds {
    identical(@records, (old @records).with_corner(edge, corner))
  }

  @pages.change(edge.page, (edit page) => record.set_corner_at(edit page, edge, corner))
  @records = proof_only(@records.with_corner(edge, corner))
}

inline fn Mesh.set_twin(edit self, edge: Edge, twin: Edge) {
  @pages.change(edge.page, (edit page) => record.set_twin_at(edit page, edge, twin))
  @records = proof_only(@records.with_twin(edge, twin))
}

inline fn Mesh.set_used_slots(edit self, number: PageNumber, used: u64) {
  claim if succeeds { identical(@records, (old @records).with_slots(number, used)) }

  @pages.change(number, (edit page) => record.set_used_slots(edit page, used))
  @records = proof_only(@records.with_slots(number, used))
}

// Makes two edges each other's twin. This is the only way to write a link.
pub fn Mesh.join(edit self, first: Edge, second: Edge) {
  claim if succeeds {
    identical(@records, (old @records).with_twin(first, second).with_twin(second, first))
  }

  @set_twin(first, second)
  @set_twin(second, first)
}

// Returns an empty page. The file only grows if it has no free one.
pub fn Mesh.add_page(edit self) -> PageNumber {
  spec was = old @records
  claim if succeeds and @reads_match {
    1 <= result < @records.page_count
      and @records.used_slots(result) == 0
      and @records.has_corners_of(was)
      and @records.has_twins_of(was)
      and every edge: Edge { @records.has(edge) == was.has(edge) }
  }

  claim if old @summary.first_free is not none { @records.page_count == was.page_count }

  if @summary.first_free is some(free) {
    @summary.first_free = @next_free(free)
    return free
  }

  number = @pages.append()
  @records = proof_only(@records.with_page(number))
  number
}

// Follows the list of free pages. It fails if this page has no place there.
pub fn Mesh.next_free(edit self, number: PageNumber) -> PageNumber? {
  claim identical(@records, old @records)
  claim if succeeds and @reads_match {
    1 <= number < @records.page_count and @records.used_slots(number) == 0
  }

  if not 1 <= number < @pages.page_count or @used_slots(number) != 0 {
    fail Damaged { problem: "page {number} is listed as free, but isn't" }
  }

  @pages.view(number, page => record.next_free(page))
}

// Adds a triangle to a page that has room, and returns its edge from `a` to `b`. The caller has to
// join all three of its edges.
pub fn Mesh.add_triangle(edit self, number: PageNumber, a: Corner, b: Corner, c: Corner) -> Edge {
  spec was = old @records
  claim if succeeds and @reads_match and 1 <= number < was.page_count {
    not was.has(result)
      and @records.corners_from(result) == (a, b, c)
      and @records.has_twins_of(was)
      and (every edge: Edge {
        @records.has(edge) == (was.has(edge) or same_triangle(edge, result))
      })
      and every edge: Edge {
        same_triangle(edge, result) or @records.corner(edge) == was.corner(edge)
      }
  }

  claim if succeeds { @records.page_count == was.page_count }

  used = @used_slots(number)
  slot = Slot.of((~used).trailing_zeros()) else panic("the caller made room")

  edge = Edge { page: number, slot, side: 0 }
  @set_used_slots(number, used | (u64(1) << slot))
  @set_corner(edge, a)
  @set_corner(edge.next(), b)
  @set_corner(edge.previous(), c)
  edge
}

// Frees the triangle's slot, and its page if that's then empty. The caller has to join its
// neighbors to something else, and to see that the summary's start page still has a triangle.
pub fn Mesh.remove_triangle(edit self, gone: Edge) {
  spec was = old @records
  claim if succeeds and @reads_match {
    @records.has_corners_of(was) and @records.has_twins_of(was) and every edge: Edge {
      @records.has(edge) == (was.has(edge) and not same_triangle(edge, gone))
    }
  }

  staying = @used_slots(gone.page) & ~(u64(1) << gone.slot)
  @set_used_slots(gone.page, staying)
  if staying == 0 {
    next = replace(edit @summary.first_free, gone.page)
    @pages.change(gone.page, (edit page) => record.set_next_free(edit page, next))
  }

  @recent = none
}

// The first edge of each triangle in a page.
pub fn Mesh.triangles_in(edit self, number: PageNumber) -> List<Edge> {
  if not 1 <= number < @pages.page_count { fail Damaged { problem: "page {number} is missing" } }
  used = @used_slots(number)
  var edges = List<Edge>()
  for slot in 0..record.slots_per_page {
    if has_slot(used, slot) { edges.push(Edge { page: number, slot, side: 0 }) }
  }

  edges
}

// Makes room for two more triangles in the edge's page, and returns where that edge then is. Any
// other Edge that the caller holds may be out of date afterward.
//
// A full page is cut in two across its longer direction, as a B-tree's is. So each page keeps
// covering one patch of ground, whatever order the points come in.
pub fn Mesh.make_room(edit self, edge: Edge) -> Edge {
  // The mesh stays sound, and keeps the same triangles with the same neighbors.
  spec was = old @records
  claim if succeeds and @reads_match and was.is_sound() and was.has(edge) {
    @records.is_sound()
      and @records.has_points_of(was)
      and @records.has(result)
      and @records.corners_from(result) == was.corners_from(edge)
      and (identical(@records, was) or any cut: Cut { cut.leads(was, @records) })
  }

  used = @used_slots(edge.page)
  if used.count_ones() + 2 <= record.slots_per_page { return edge }

  leaving = @far_half(edge.page) & used
  cut = Cut { from: edge.page, leaving, to: @add_page() }
  @move_triangles(cut)
  proof if @reads_match and was.is_sound() and was.has(edge) { cut_keeps_sound(cut, was, @records) }
  @recent = none
  cut.new_place(edge)
}

// Returns a bitmap of slots.
fn Mesh.far_half(edit self, number: PageNumber) -> u64 {
  claim identical(@records, old @records)

  var placed = @triangles_in(number).map(edge => (edge, middle(@triangle(edge))))
  width = spread(placed.map(((_, at)) => at.x))
  depth = spread(placed.map(((_, at)) => at.y))
  placed.sort_by_int(((_, at)) => if width >= depth { at.x } else { at.y })

  var slots: u64 = 0
  for (edge, _) in placed[placed.size / 2..] { slots |= u64(1) << edge.slot }
  slots
}

fn spread(numbers: [Int]) -> Int {
  (numbers.max() else panic("the page is full")) - (numbers.min() else panic("the page is full"))
}

// The average of the corners, apart from one at infinity.
fn middle(triangle: Triangle) -> Location {
  var x = 0, y = 0, count = 0
  for corner in [triangle.a, triangle.b, triangle.c] {
    point = corner else continue
    x += point.at.x
    y += point.at.y
    count += 1
  }

  Location { x: x / count, y: y / count }
}

fn Mesh.move_triangles(edit self, cut: Cut) {
  spec was = old @records
  spec is_ready = was.links_agree()
    and 1 <= cut.from < was.page_count
    and 1 <= cut.to < was.page_count
    and cut.from != cut.to
    and was.used_slots(cut.to) == 0
    and every edge: Edge {
      if cut.moves(edge) { was.has(edge) }
    }

  claim if succeeds and @reads_match and is_ready { cut.leads(was, @records) }

  for index in 0..3 * record.slots_per_page {
    invariant if @reads_match and is_ready { cut.has_copied(index, was, @records) }

    edge = Edge { page: cut.from, slot: index / 3, side: index % 3 }
    if not cut.moves(edge) { continue }
    (corner, twin) = (@corner(edge), @twin(edge))
    @set_corner(cut.new_place(edge), corner)
    @join(cut.new_place(edge), cut.new_place(twin))
  }

  used = @used_slots(cut.from)
  staying = used & ~cut.leaving
  prove every slot: Slot {
    has_slot(staying, slot) == (has_slot(used, slot) and not has_slot(cut.leaving, slot))
  }

  @set_used_slots(cut.from, staying)
  @set_used_slots(cut.to, cut.leaving)
}
