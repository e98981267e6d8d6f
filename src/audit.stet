// Checks every rule of the mesh against what's stored.
//
// Each check looks only at a triangle and its neighbor, so this needs no more memory than the
// cache. Together they're enough: if all the triangles run counterclockwise, meet edge to edge, and
// end at one convex boundary, they cover what's inside it exactly once. And if no single edge wants
// flipping, every triangle's circle is empty.
import ./flip { needs_flip }
import ./geometry { turn }
import ./mesh { Mesh, Triangle }
import ./page { Damaged }
import ./record { Edge, damaged }
import ./scan

// The counts that show how well triangles are placed.
pub data Locality { links: Size = 0, links_within_page: Size = 0 }

pub fn audit(edit mesh: Mesh) -> Locality {
  var locality = Locality {}, real_edges = 0, chosen_copies = 0, first_corners = 0
  var pages_in_use = 0, latest_page = 0
  scan.each_edge(edit mesh, (edit scanned, edge, near) => {
    far = scanned.triangle(near.ab)
    if problem(edge, near, far) is some(text) { fail damaged(edge, text) }

    locality.links += 1
    locality.links_within_page += Int(near.ab.page == edge.page)
    real_edges += Int(near.a is not none and near.b is not none and near.c is not none)
    chosen_copies += Int(scan.is_chosen_copy(near))
    first_corners += Int(scan.is_first_corner(edit scanned, near))
    pages_in_use += Int(replace(edit latest_page, edge.page) != edge.page)
  })

  if locality.links > 0 and first_corners != 1 {
    fail Damaged { problem: "the boundary isn't one convex ring" }
  }

  summary = mesh.summary
  points = chosen_copies + first_corners + Int(summary.only_point is not none)
  if points != summary.points or real_edges != 3 * summary.triangles {
    fail Damaged { problem: "the counts of points and triangles are wrong" }
  }

  // By Euler's formula, n points make 2n - 2 triangles, with the ghosts.
  if points > 0 and locality.links != 3 * (2 * points - 2) {
    fail Damaged { problem: "the triangles don't make one surface" }
  }

  if pages_in_use > 0 and mesh.triangles_in(summary.start_page).is_empty() {
    fail Damaged { problem: "the page that walks start from has no triangles" }
  }

  audit_free_pages(edit mesh, mesh.page_count() - 1 - pages_in_use)
  locality
}

// A list that ends has no page twice. So if it's as long as it should be, it has every empty one.
fn audit_free_pages(edit mesh: Mesh, empty_pages: Int) {
  var next = mesh.summary.first_free, listed = 0
  while listed <= empty_pages and next is some(page) {
    next = mesh.next_free(page)
    listed += 1
  }

  if listed != empty_pages { fail Damaged { problem: "the list of free pages is wrong" } }
}

// `near` is the edge's own triangle, and `far` is the one across it.
fn problem(edge: Edge, near: Triangle, far: Triangle) -> Str? {
  if far.ab != edge { return "has a neighbor that doesn't link back" }
  if far.a != near.b or far.b != near.a { return "disagrees with its neighbor about a corner" }
  if near.a?.at == near.b?.at { return "has the same corner twice" }
  if (near.a, near.b, near.c) is (some(a), some(b), some(c)) and turn(a.at, b.at, c.at) <= 0 {
    return "is folded over, or has no area"
  }

  if not needs_flip(near.a, near.b, near.c, far.c) { return none }
  if near.a is none or near.b is none {
    "is at a dent in the boundary"
  } else {
    "has a point inside its circle"
  }
}
