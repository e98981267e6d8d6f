// Looks for many locations in a mesh, without adding them.
//
// A walk from one to the next is usually short. But between two dense transects it can cross
// thousands of thin triangles, which only an insertion would cut up. It's then quicker to sort the
// mesh's points in with the locations, and see which come twice.
import io
import ./geometry { Location }
import ./mesh { Mesh }
import ./page { Damaged }
import ./scan
import ./sorter { Sorted, Sorter }

// Reading and sorting a point takes about as long as this many steps of a walk.
const steps_per_point = 12

// Calls `visit` once with each wanted location, but may leave out any that the mesh doesn't have.
// The last argument is true if the mesh is known to have it. `visit` may remove that one point.
//
// One sorter gets `sorting_bytes`, and may make a file in `folder`.
pub fn each_candidate(
  edit mesh: Mesh,
  wanted: Sorted,
  folder: Path,
  sorting_bytes: Int,
  visit: fn(edit Mesh, Location, Bool) fails Damaged | io.Error,
) {
  var rest = Sorter.new(folder, sorting_bytes, :removing), done = 0
  (start, stored) = (mesh.steps_walked, mesh.summary.points)
  wanted.each_point(point => {
    if rest.count > 0 or should_sort(mesh.steps_walked - start, done, wanted.count(), stored) {
      rest.add(point)
    } else {
      visit(edit mesh, point.at, false)
      done += 1
    }
  })

  if rest.count == 0 { return }
  scan.each_point(edit mesh, point => rest.add(point))
  rest.finish().each_repeat(at => visit(edit mesh, at, true))
}

// Walking to `done` of the wanted locations took `steps`. Says whether that's enough to judge by,
// and whether at that rate, walking to all of them is slower than sorting them with the stored
// points.
fn should_sort(steps: Int, done: Int, wanted: Int, stored: Int) -> Bool {
  points = wanted + stored
  steps > points and i128(steps) * wanted > i128(steps_per_point * points) * done
}
