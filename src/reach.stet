// Clears a reach, which is the part of a model that's within an outline, or surveys it afresh.
import ./insert { insert }
import ./lookup
import ./mesh { Mesh }
import ./outline { Outline }
import ./remove { remove }
import ./scan
import ./sorter { Sorted, Sorter }

// Removes the points within the outline, and returns their number. They're all found first, since a
// removal moves other points between pages.
//
// One sorter gets `sorting_bytes`, and may make a file in `folder`.
pub fn clear_reach(edit mesh: Mesh, reach: Outline, folder: Path, sorting_bytes: Int) -> Int {
  var going = Sorter.new(folder, sorting_bytes, :removing)
  scan.each_point_within(edit mesh, reach, point => going.add(point))
  var removed = 0
  going.finish().each_point(point => { removed += Int(remove(edit mesh, point.at)) })
  removed
}

// A replacement's counts compare the model before it with the one after. So a point that's cleared
// and then put back is neither removed nor added.
pub data Replaced {
  added: Int,    // the survey's locations that the model didn't have
  updated: Int,  // the rest of the survey's points, including its repeats
  removed: Int,  // the old points within the outline that the survey doesn't measure again
}

// All of the reach is cleared before any of it is filled, even the points that are measured again.
// So the new triangles go in the pages that the old ones leave, wherever the new points are.
//
// One sorter at a time gets `sorting_bytes`, and may make a file in `folder`.
pub fn replace_reach(
  edit mesh: Mesh,
  reach: Outline,
  survey: Sorted,
  folder: Path,
  sorting_bytes: Int,
) -> Replaced {
  // Once the reach is cleared, nothing shows which of the survey's locations were there.
  before = mesh.summary.points
  var measured_again = 0
  lookup.each_stored(edit mesh, survey, :keep, folder, sorting_bytes, _ => { measured_again += 1 })

  _ = clear_reach(edit mesh, reach, folder, sorting_bytes)
  var locations = 0
  survey.each_point(point => {
    insert(edit mesh, point)
    locations += 1
  })

  // A plain `add` would have left `before + added` points. The model now lacks just those of them
  // that were cleared and not put back.
  added = locations - measured_again
  Replaced { added, updated: survey.count() - added, removed: before + added - mesh.summary.points }
}

// This ends a search early.
data Found {}

pub fn is_any_within(points: Sorted, reach: Outline) -> Bool {
  reach.each_selected(offer => points.each_point(offer), _ => fail Found {}) catch Found(_) {
    return true
  }

  false
}
