import system { FakeDisk }
import ./audit { audit }
import ./fixtures { mesh_of, scattered, stored_points, transects }
import ./geometry { Point }
import ./plain { key, point }

with Fs, Disk, FileInfo, FileControl = FakeDisk.new()

fn sorted(points: [Point]) -> Sorted {
  var sorter = Sorter.new("model", 4096, :removing)
  for each_point in points { sorter.add(each_point) }
  sorter.finish()
}

fn steps_to_remove(stored: [Point], listed: [Point]) -> Int {
  var built = mesh_of(stored, 200)
  start = built.steps_walked
  sorted(listed).each_point(going => { _ = remove(edit built, going.at) })
  built.steps_walked - start
}

test "between transects, each stored location is found once, with little walking" {
  action = each(Action.all)
  (stored, between) =
    (transects(), scattered(1, 1000, 1000).map(p => point(p.at.x, 1 + p.at.y * 99)))
  listed = stored.filter(p => p.at.x % 5 == 0)
  needed = if action == :remove { steps_to_remove(stored, listed) } else { 0 }
  var built = mesh_of(stored, 200), found = List<(Int, Int)>()
  start = built.steps_walked

  // A location that's listed twice mustn't be taken for one that the mesh has.
  wanted = sorted(between + listed + between + listed)
  each_stored(edit built, wanted, action, "model", 4096, at => found.push((at.x, at.y)))
  expect found.sorted() == listed.map(p => key(p))
  expect built.steps_walked - start <= needed + 4 * stored.size
  _ = audit(edit built)
  expect stored_points(edit built) == stored.filter(p => action == :keep or p.at.x % 5 != 0)
}

// The caches are too small for the mesh, so reading it through would show in the pages read.
test "among scattered points, every location is walked to, and the mesh isn't read through" {
  mesh_of(scattered(1, 1000, 1_000_000)).commit()
  wanted = sorted(scattered(2, each(0, 1, 30, 3000), 1_000_000))
  var walked = Mesh.open("model", :read_only, 8)
  wanted.each_point(p => { expect not has_point_at(edit walked, p.at) })

  var searched = Mesh.open("model", :read_only, 8), found = 0
  each_stored(edit searched, wanted, :keep, "model", 4096, _ => { found += 1 })
  expect found == 0
  expect searched.steps_walked == walked.steps_walked
  expect searched.pages_read() == walked.pages_read()
}
