// The height of the surface at a location.
import ./geometry { Height, Location }
import ./interpolate { height_in_triangle, height_on_edge, is_edge_height, is_plane_height }
import ./mesh { Mesh }
import ./soundness { Records }
import ./walk { Position, finite, locate }

// It's the height of the stored point, edge or triangle that's at that position.
spec fn is_height(height: Height?, records: Records, position: Position, at: Location) -> Bool {
  match (position, height, records.corners_from(position.edge())) {
    (:at_point(_), some(value), (some(a), _, _)) => value == a.height
    (:on_edge(_), some(value), (some(a), some(b), _)) => is_edge_height(value, a, b, at)
    (:inside(_), some(value), (some(a), some(b), some(c))) => is_plane_height(value, a, b, c, at)
    (:outside(_) | :beyond_end(_), none, _) => true
    else => false
  }
}

// Returns none outside the surface, which ends at the convex hull of the points.
pub fn height_at(edit mesh: Mesh, at: Location) -> Height? {
  claim if succeeds and mesh.reads_match and mesh.records.is_sound() and mesh.summary.points >= 2 {
    any position: Position {
      position.holds(mesh.records, at) and is_height(result, mesh.records, position, at)
    }
  }

  if mesh.summary.points < 2 {
    point = try mesh.summary.only_point
    return if point.at == at { point.height } else { none }
  }

  match locate(edit mesh, at) {
    :at_point(edge) => finite(mesh.corner(edge), edge).height
    :on_edge(edge) => {
      triangle = mesh.triangle(edge)
      height_on_edge(finite(triangle.a, edge), finite(triangle.b, edge), at)
    }
    :inside(edge) => {
      triangle = mesh.triangle(edge)
      height_in_triangle(
        finite(triangle.a, edge),
        finite(triangle.b, edge),
        finite(triangle.c, edge),
        at,
      )
    }
    :outside(_) | :beyond_end(_) => none
  }
}
