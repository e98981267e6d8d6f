// A polygon that picks out points. It may be concave, cross itself or have no area.
//
// Trying every side against every point would take minutes, so points are taken in batches. A batch
// is halved again and again, and each part keeps only the sides that could tell its points apart.
import io
import ./geometry { Coordinate, Location, Point, turn }
import ./survey { BadLine }

const min_corners = 3
const max_corners = 10_000

pub data Side { low: Location, high: Location } where low.y <= high.y

pub type Outline { pub readonly sides: List<Side> }

// The last corner joins the first.
pub fn Outline.new(corners: [Location]) -> Outline {
  Outline {
    sides: List.filled_by(corners.size, index => {
      (a, b) = (corners[index], corners[if index + 1 == corners.size { 0 } else { index + 1 }])
      if a.y <= b.y { Side { low: a, high: b } } else { Side { low: b, high: a } }
    }),
  }
}

pub type OutlineProblem = bad_line(BadLine) | corner_count | unreadable(io.Error)

// A repeated corner never causes a refusal: it counts toward the least, but not toward the most.
pub fn read(file: Path) -> Outline {
  var corners = List<Location>(), given = 0
  survey.each_location(file, corner => {
    given += 1
    if corners.last() != corner { corners.push(corner) }

    // The latest may yet turn out to close the outline.
    if corners.size - Int(corner == corners[0]) > max_corners { fail OutlineProblem.corner_count }
  }) catch e {
    fail match e {
      BadLine(bad) => OutlineProblem.bad_line(bad)
      io.Error(failure) => OutlineProblem.unreadable(failure)
      OutlineProblem(problem) => problem
    }
  }

  if given < min_corners { fail OutlineProblem.corner_count }
  Outline.new(corners)
}

fn Side.touches(self, at: Location) -> Bool {
  @low.y <= at.y <= @high.y
    and min(@low.x, @high.x) <= at.x <= max(@low.x, @high.x)
    and turn(@low, @high, at) == 0
}

// A ray from `at` toward greater x crosses this side. A corner that's level with the ray counts as
// just below it, so the two sides that meet there are counted rightly.
fn Side.is_crossed_from(self, at: Location) -> Bool {
  @low.y <= at.y < @high.y and turn(@low, @high, at) > 0
}

data Bounds { west: Coordinate, east: Coordinate, south: Coordinate, north: Coordinate }

// A far side touches nothing within the bounds, and is crossed from everywhere there or nowhere.
fn Side.is_far_from(self, bounds: Bounds) -> Bool {
  Bounds { west, east, south, north } = bounds
  if north < @low.y or south > @high.y or west > max(@low.x, @high.x) { return true }

  // These corners of the bounds are the furthest to the side's left, and to its right.
  (left_y, right_y) = if @low.x <= @high.x { (north, south) } else { (south, north) }
  if turn(@low, @high, Location { x: west, y: left_y }) < 0 { return true }
  @low.y <= south and north < @high.y and turn(@low, @high, Location { x: east, y: right_y }) > 0
}

// Returns the points that are on a side, or inside by the even-odd rule, in the order they came.
// It's quickest for some thousands at a time.
pub fn Outline.select(self, points: [Point]) -> List<Point> {
  var batch = List.filled_by(points.size, index => index), sides = copy @sides
  var verdicts = List.filled(points.size, false)
  decide(points, edit batch, edit sides, false, true, edit verdicts)

  var selected = List<Point>()
  for index, point in points {
    if verdicts[index] { selected.push(point) }
  }

  selected
}

// Sets the verdicts of the points whose indexes are in `batch`. `is_odd` says that their rays cross
// an odd number of the sides that have been left out. It reorders `batch` and `sides` in place,
// since a list for each part would take megabytes.
fn decide(
  points: [Point],
  edit batch: [Int],
  edit sides: [Side],
  is_odd: Bool,
  halve_by_x: Bool,
  edit verdicts: [Bool],
) {
  if batch.size <= 4 or sides.is_empty() {
    for index in batch { verdicts[index] = is_within(points[index].at, sides, is_odd) }
    return
  }

  near = put_near_first(edit sides, bounds_of(points, batch))
  is_now_odd = is_odd != crosses_odd_number(points[batch[0]].at, sides[near..])

  batch.sort_by_int(index => if halve_by_x { points[index].at.x } else { points[index].at.y })
  middle = batch.size / 2
  decide(
    points,
    edit batch[..middle],
    edit sides[..near],
    is_now_odd,
    not halve_by_x,
    edit verdicts,
  )
  decide(
    points,
    edit batch[middle..],
    edit sides[..near],
    is_now_odd,
    not halve_by_x,
    edit verdicts,
  )
}

fn is_within(at: Location, sides: [Side], is_odd: Bool) -> Bool {
  sides.any(side => side.touches(at)) or is_odd != crosses_odd_number(at, sides)
}

fn crosses_odd_number(at: Location, sides: [Side]) -> Bool {
  sides.count(side => side.is_crossed_from(at)) % 2 == 1
}

// Returns the number of sides that aren't far.
fn put_near_first(edit sides: [Side], bounds: Bounds) -> Int {
  var near = 0
  for index in 0..sides.size {
    if sides[index].is_far_from(bounds) { continue }
    sides.swap(near, index)
    near += 1
  }

  near
}

fn bounds_of(points: [Point], batch: [Int]) -> Bounds {
  require batch.size > 0

  first = points[batch[0]].at
  var bounds = Bounds { west: first.x, east: first.x, south: first.y, north: first.y }
  for index in batch {
    at = points[index].at
    bounds = Bounds {
      west: min(bounds.west, at.x),
      east: max(bounds.east, at.x),
      south: min(bounds.south, at.y),
      north: max(bounds.north, at.y),
    }
  }

  bounds
}
