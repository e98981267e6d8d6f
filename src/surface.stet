// The height of the surface at a location.
import ./geometry { Height, Location }
import ./interpolate { height_in_triangle, height_on_edge }
import ./mesh { Mesh }
import ./walk { finite, locate }

// Returns none outside the surface, which ends at the convex hull of the points.
pub fn height_at(edit mesh: Mesh, at: Location) -> Height? {
  if mesh.summary.points < 2 {
    point = try mesh.summary.only_point
    return if point.at == at { point.height } else { none }
  }

  match locate(edit mesh, at) {
    :at_point(edge) => finite(mesh.corner(edge), edge).height
    :on_edge(edge) => {
      triangle = mesh.triangle(edge)
      height_on_edge(finite(triangle.a, edge), finite(triangle.b, edge), at)
    }
    :inside(edge) => {
      triangle = mesh.triangle(edge)
      height_in_triangle(
        finite(triangle.a, edge),
        finite(triangle.b, edge),
        finite(triangle.c, edge),
        at,
      )
    }
    :outside(_) | :beyond_end(_) => none
  }
}
