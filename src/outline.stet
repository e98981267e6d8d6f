// A polygon that picks out points. It may be concave, cross itself or have no area.
//
// Trying every side against every point would take minutes, so points are taken in batches. A batch
// is halved again and again, and each part keeps only the sides that could tell its points apart.
import io
import ./geometry { Coordinate, Location, Point, turn }
import ./survey { BadLine }

const min_corners = 3
const max_corners = 10_000

pub data Side { low: Location, high: Location } where low.y <= high.y

pub type Outline { pub readonly sides: List<Side> }

// The last corner joins the first.
pub fn Outline.new(corners: [Location]) -> Outline {
  Outline {
    sides: List.filled_by(corners.size, index => {
      (a, b) = (corners[index], corners[if index + 1 == corners.size { 0 } else { index + 1 }])
      if a.y <= b.y { Side { low: a, high: b } } else { Side { low: b, high: a } }
    }),
  }
}

pub type OutlineProblem = bad_line(BadLine) | corner_count | unreadable(io.Error)

// A repeated corner never causes a refusal: it counts toward the least, but not toward the most.
pub fn read(file: Path) -> Outline {
  var corners = List<Location>(), given = 0
  survey.each_location(file, corner => {
    given += 1
    if corners.last() != corner { corners.push(corner) }

    // The latest may yet turn out to close the outline.
    if corners.size - Int(corner == corners[0]) > max_corners { fail OutlineProblem.corner_count }
  }) catch e {
    fail match e {
      BadLine(bad) => OutlineProblem.bad_line(bad)
      io.Error(failure) => OutlineProblem.unreadable(failure)
      OutlineProblem(problem) => problem
    }
  }

  if given < min_corners { fail OutlineProblem.corner_count }
  Outline.new(corners)
}

fn Side.touches(self, at: Location) -> Bool {
  @low.y <= at.y <= @high.y
    and min(@low.x, @high.x) <= at.x <= max(@low.x, @high.x)
    and turn(@low, @high, at) == 0
}

// A ray from `at` toward greater x crosses this side. A corner that's level with the ray counts as
// just below it, so the two sides that meet there are counted rightly.
fn Side.is_crossed_from(self, at: Location) -> Bool {
  @low.y <= at.y < @high.y and turn(@low, @high, at) > 0
}

data Bounds { west: Coordinate, east: Coordinate, south: Coordinate, north: Coordinate }

// What a side is to every location within some bounds. Only one that's `near` can touch any.
type Bearing = missed | crossed | near

fn Side.bearing(self, bounds: Bounds) -> Bearing {
  Bounds { west, east, south, north } = bounds
  if north < @low.y or south > @high.y or west > max(@low.x, @high.x) { return :missed }

  // These corners of the bounds are the furthest to the side's left, and to its right.
  (left_y, right_y) = if @low.x <= @high.x { (north, south) } else { (south, north) }
  if turn(@low, @high, Location { x: west, y: left_y }) < 0 { return :missed }
  is_all_left = turn(@low, @high, Location { x: east, y: right_y }) > 0
  if is_all_left and @low.y <= south and north < @high.y { :crossed } else { :near }
}

// A point, and its place in the batch.
data Entry { index: Int, point: Point }

// Returns the points that are on a side, or inside by the even-odd rule, in the order they came.
// It's quickest for some thousands at a time.
pub fn Outline.select(self, points: [Point]) -> List<Point> {
  entries = List.filled_by(points.size, index => Entry { index, point: points[index] })
  select(entries, @sides, false, true).sorted_by(entry => entry.index).map(entry => entry.point)
}

// `is_odd` says that the rays of all of these points cross an odd number of the sides left out.
fn select(entries: [Entry], sides: [Side], is_odd: Bool, halve_by_x: Bool) -> List<Entry> {
  if entries.size <= 4 or sides.is_empty() {
    return entries.filter(entry => is_within(entry.point.at, sides, is_odd))
  }

  bounds = bounds_of(entries)
  var near = List<Side>(), is_now_odd = is_odd
  for side in sides {
    match side.bearing(bounds) {
      :missed => {}
      :crossed => is_now_odd = not is_now_odd
      :near => near.push(side)
    }
  }

  var sorted = copy entries
  sorted.sort_by_int(entry => if halve_by_x { entry.point.at.x } else { entry.point.at.y })
  middle = sorted.size / 2
  select(sorted[..middle], near, is_now_odd, not halve_by_x)
    + select(sorted[middle..], near, is_now_odd, not halve_by_x)
}

fn is_within(at: Location, sides: [Side], is_odd: Bool) -> Bool {
  sides.any(side => side.touches(at))
    or is_odd != (sides.count(side => side.is_crossed_from(at)) % 2 == 1)
}

fn bounds_of(entries: [Entry]) -> Bounds {
  require entries.size > 0

  first = entries[0].point.at
  var bounds = Bounds { west: first.x, east: first.x, south: first.y, north: first.y }
  for entry in entries {
    at = entry.point.at
    bounds = Bounds {
      west: min(bounds.west, at.x),
      east: max(bounds.east, at.x),
      south: min(bounds.south, at.y),
      north: max(bounds.north, at.y),
    }
  }

  bounds
}
