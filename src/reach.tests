import system { FakeDisk }
import ./geometry { Point }
import ./outline { batch_size }
import ./plain { point }

with Fs, Disk, FileInfo, FileControl = FakeDisk.new()

test "one point within the outline is found, wherever it comes among the batches" {
  var sorter = Sorter.new("scratch", 8 << 20, :inserting), in_order = List<Point>()
  for x in 0..2 * batch_size + each(0, 1) { sorter.add(point(x, 0)) }
  sorted = sorter.finish()
  sorted.each_point(p => in_order.push(p))
  for index in [0, batch_size - 1, batch_size, in_order.size - 1] {
    expect is_any_within(sorted, Outline.new([in_order[index].at]))
  }

  expect not is_any_within(sorted, Outline.new([point(0, 1).at]))
}
