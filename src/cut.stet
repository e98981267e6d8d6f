// Where triangles go when a full page is cut in two.
import ./page { PageNumber }
import ./record { Edge, has_slot }
import ./soundness { Records }

// The triangles in some slots of one page move to the same slots of a new one.
pub data Cut { from: PageNumber, leaving: u64, to: PageNumber }

pub fn Cut.moves(self, edge: Edge) -> Bool { edge.page == @from and has_slot(@leaving, edge.slot) }

pub fn Cut.new_place(self, edge: Edge) -> Edge {
  if @moves(edge) { Edge { ..edge, page: @to } } else { edge }
}

spec fn Cut.old_place(self, edge: Edge) -> Edge {
  if edge.page == @to { Edge { ..edge, page: @from } } else { edge }
}

// No triangle is lost or made up, and each one has the corners and the neighbors that it had.
pub spec fn Cut.leads(self, was: Records, now: Records) -> Bool {
  (every edge: Edge {
    if was.has(edge) {
      now.has(@new_place(edge))
        and @old_place(@new_place(edge)) == edge
        and now.corner(@new_place(edge)) == was.corner(edge)
        and now.twin(@new_place(edge)) == @new_place(was.twin(edge))
    }
  })
    and every edge: Edge {
      if now.has(edge) {
        was.has(@old_place(edge)) and @new_place(@old_place(edge)) == edge
      }
    }
}

pub proof fn cut_keeps_sound(cut: Cut, was: Records, now: Records) {
  require was.is_sound(), cut.leads(was, now)

  claim now.is_sound()
  claim now.has_points_of(was)
}

// The leaving edges among the page's first `count` have been copied, and their twins follow them.
pub spec fn Cut.has_copied(self, count: Int, was: Records, now: Records) -> Bool {
  now.has_slots_of(was) and every edge: Edge {
    if was.has(edge) {
      twin = was.twin(edge)
      is_copied = @moves(edge) and 3 * edge.slot + edge.side < count
      is_twin_copied = @moves(twin) and 3 * twin.slot + twin.side < count
      now.corner(edge) == was.corner(edge)
        and (not is_copied or now.corner(@new_place(edge)) == was.corner(edge))
        and (not (is_copied or is_twin_copied) or now.twin(@new_place(edge)) == @new_place(twin))
        and ((is_twin_copied and not @moves(edge)) or now.twin(edge) == twin)
    }
  }
}
