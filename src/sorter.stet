// Puts any number of points in order of rank, within a fixed amount of memory. What doesn't fit
// goes to an unnamed file as sorted runs, which are then merged.
import file_changes
import io
import ./geometry { Location, Point }
import ./order { Direction, Rank }

// What a point costs while it's being sorted, with the sort's own scratch space.
const sorting_size = 128
const stored_size = 20
const write_size = 4096 * stored_size

data Ranked { rank: Rank, point: Point }

pub type Sorter {
  folder: Path,
  run_length: Int,
  direction: Direction,
  pending: List<Ranked> = [],
  file: io.File? = none,
  pub readonly count: Size = 0,
} where run_length >= 1
  // It never holds more than one run of points.
  claim @pending.size <= @run_length
  claim every method { @run_length == old @run_length }

// `folder` is where the file is made, if one is needed.
pub fn Sorter.new(folder: Path, memory_bytes: Int, direction: Direction) -> Sorter {
  require memory_bytes >= sorting_size

  claim result.run_length == memory_bytes / sorting_size

  Sorter { folder, run_length: memory_bytes / sorting_size, direction }
}

pub fn Sorter.add(edit self, point: Point) {
  if @pending.size == @run_length { @spill() }
  @pending.push(Ranked { rank: @direction.rank(point.at), point })
  @count += 1
}

fn Sorter.sort_pending(edit self) {
  @pending.sort_by_int(entry => entry.rank.1)
  @pending.sort_by_int(entry => entry.rank.0)
}

fn Sorter.spill(edit self) {
  if @file is none { @file = file_changes.create_unnamed(@folder) }
  @sort_pending()
  file = @file else panic("it was just made")
  var at = (@count - @pending.size) * stored_size, buffer = List<u8>()
  for chunk in @pending.chunks(write_size / stored_size) {
    buffer.clear()
    for entry in chunk { encode(entry.point, edit buffer) }
    file.write_at(at, buffer)
    at += buffer.size
  }

  @pending.clear()
}

// Points that can be gone through in order, any number of times.
pub type Sorted {
  sorter: Sorter,  // Its points are either all pending and in order, or all in its file.
  length: Int,     // of each run in the file
}
  claim @sorter.file is none or @sorter.count <= max_runs(@sorter.run_length) * @length

pub fn Sorter.finish(take self) -> Sorted {
  var length: Int = @run_length
  if @file is none {
    @sort_pending()
    return Sorted { sorter: self, length }
  }

  @spill()
  @pending = []
  var file = @file.take() else panic("a run was spilled")
  while @count > max_runs(@run_length) * length {
    file = @lengthen_runs(file, length)
    length = max_runs(@run_length) * length
  }

  @file = file
  Sorted { sorter: self, length }
}

// This includes repeats.
pub fn Sorted.count(self) -> Size { @sorter.count }

// Calls `visit` once for each location, with the last height that it was given.
pub fn Sorted.each_point<E>(self, visit: fn(Point) fails E | io.Error) {
  var held: Point? = none
  @each_with_repeats(point => {
    if held is some(previous) and previous.at != point.at { visit(previous) }
    held = point
  })

  if held is some(last) { visit(last) }
}

// Calls `visit` with a location for each time that it was added after the first.
pub fn Sorted.each_repeat<E>(self, visit: fn(Location) fails E | io.Error) {
  var latest: Location? = none
  @each_with_repeats(point => {
    if replace(edit latest, point.at) == point.at { visit(point.at) }
  })
}

// Repeats of a location come together, in the order they were added.
fn Sorted.each_with_repeats<E>(self, visit: fn(Point) fails E | io.Error) {
  if @sorter.file is some(file) {
    merge(file, 0, @sorter.count, @length, @sorter.run_length, @sorter.direction, visit)
  } else {
    for entry in @sorter.pending { visit(entry.point) }
  }
}

// Merges runs of `length` points into a new file, as many at a time as there's room for.
fn Sorter.lengthen_runs(self, file: io.File, length: Int) -> io.File {
  merged = file_changes.create_unnamed(@folder)
  merged_length = max_runs(@run_length) * length
  var buffer = List<u8>()
  for start in 0..@count by merged_length {
    merge(
      file,
      start,
      min(start + merged_length, @count),
      length,
      @run_length,
      @direction,
      point => {
        encode(point, edit buffer)
        if buffer.size == write_size {
          merged.add(buffer)
          buffer.clear()
        }
      },
    )
  }

  merged.add(buffer)
  merged
}

// The part of a run that's still to be merged: first `buffer` from `used` on, and then the file
// from `at` to `end`.
data Run { at: Int, end: Int, buffer: List<u8> = [], used: Int = 0 }

data Candidate { rank: Rank, run: Int, point: Point }

fn comes_first(a: Candidate, b: Candidate) -> Bool { (a.rank, a.run) < (b.rank, b.run) }

// How many runs can be merged in the memory that sorts `room` points. Keeping a place in a run
// costs less than sorting two points.
fn max_runs(room: Int) -> Int { max(2, room / 2) }

// Merges the file's points from `start` to `end`, which are in runs of `length`.
fn merge<E>(
  file: io.File,
  start: Int,
  end: Int,
  length: Int,
  room: Int,
  direction: Direction,
  visit: fn(Point) fails E | io.Error,
) {
  // However long the survey is, the merge fits in the sorter's memory.
  proved require end - start <= max_runs(room) * length

  var runs = List.filled_by((end - start).ceil_div(length), index => Run {
    at: (start + index * length) * stored_size,
    end: min(start + (index + 1) * length, end) * stored_size,
  })

  // Together the buffers hold about `room` points.
  read_size = room.ceil_div(runs.size) * stored_size
  var heads = Heap<Candidate>()
  for index in 0..runs.size {
    point = runs[index].next(file, read_size) else panic("no run is empty")
    heads.push(Candidate { rank: direction.rank(point.at), run: index, point }, comes_first)
  }

  while heads.peek() is some(head) {
    visit(head.point)
    run = head.run
    if runs[run].next(file, read_size) is some(point) {
      heads.replace_first(Candidate { rank: direction.rank(point.at), run, point }, comes_first)
    } else {
      heads.pop(comes_first)
    }
  }
}

fn Run.next(edit self, file: io.File, read_size: Int) -> Point? {
  if @used == @buffer.size {
    if @at == @end { return none }
    @buffer = file.read_exact(@at, min(read_size, @end - @at)) else fail file.error(:changed)
    @at += @buffer.size
    @used = 0
  }

  @used += stored_size
  decode(@buffer[@used - stored_size..@used])
}

fn encode(point: Point, edit out: List<u8>) {
  out.put_le64(u64.wrap(point.at.x))
  out.put_le64(u64.wrap(point.at.y))
  out.put_le32(u32.wrap(point.height))
}

fn decode(stored: [u8]) -> Point {
  Point {
    at: Location { x: Int.wrap(stored.load_le64(0)), y: Int.wrap(stored.load_le64(8)) },
    height: i32.wrap(stored.load_le32(16)),
  }
}
