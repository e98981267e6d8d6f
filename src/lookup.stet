// Looks for many locations in a mesh, without adding them.
//
// A walk from one to the next is usually short. But between two dense transects it can cross
// thousands of thin triangles, which only an insertion would cut up. It's then quicker to sort the
// mesh's points in with the locations, and see which come twice.
import ./geometry { Location }
import ./mesh { Mesh }
import ./remove { remove }
import ./scan
import ./sorter { Sorted, Sorter }
import ./walk { has_point_at }

// Reading and sorting a point takes about as long as this many steps of a walk.
const steps_per_point = 12

// What's done with each point that's found. Removing it here saves a second walk to it.
pub type Action = keep | remove

// Calls `visit` once with each wanted location that the mesh has, after taking the action there.
//
// It walks to one location after another, until that proves slow, and finds the rest by sorting.
// One sorter gets `sorting_bytes`, and may make a file in `folder`.
pub fn each_stored(
  edit mesh: Mesh,
  wanted: Sorted,
  action: Action,
  folder: Path,
  sorting_bytes: Int,
  visit: fn(Location),
) {
  (start, stored) = (mesh.steps_walked, mesh.summary.points)
  var rest = Sorter.new(folder, sorting_bytes, :removing)
  var is_walking = true, walks = 0
  wanted.each_point(point => {
    steps = mesh.steps_walked - start
    if is_walking and should_sort(steps, walks, wanted.count(), stored) { is_walking = false }
    if is_walking {
      is_stored = match action {
        :keep => has_point_at(edit mesh, point.at)
        :remove => remove(edit mesh, point.at)
      }

      walks += 1
      if is_stored { visit(point.at) }
    } else {
      rest.add(point)
    }
  })

  if not is_walking {
    scan.each_point(edit mesh, point => rest.add(point))
    rest.finish().each_repeat(at => {
      if action == :keep or remove(edit mesh, at) { visit(at) }
    })
  }
}

// The first `walks` took `steps` in all. Says whether that's enough to judge by, and whether at
// that rate, walking to all the wanted locations is slower than sorting them with the stored
// points.
fn should_sort(steps: Int, walks: Int, wanted: Int, stored: Int) -> Bool {
  points = wanted + stored
  steps > points and i128(steps) * wanted > i128(steps_per_point * points) * walks
}
