// A polygon that picks out points. It may be concave, cross itself or have no area.
//
// Trying every side against every point would take minutes, so points are taken in batches. A batch
// is halved again and again, and each part keeps only the sides that could tell its points apart.
import io
import ./geometry { Coordinate, Location, Point, double_area, turn }
import ./survey { BadLine }

const min_corners = 3
const max_corners = 10_000
pub const batch_size = 4096

pub data Side { low: Location, high: Location } where low.y <= high.y

pub type Outline { pub readonly sides: List<Side> }

// The last corner joins the first.
pub fn Outline.new(corners: [Location]) -> Outline {
  claim result.sides.size == corners.size and every index, side in result.sides {
    ends = (corners[index], corners[(index + 1) % corners.size])
    ends == (side.low, side.high) or ends == (side.high, side.low)
  }

  Outline {
    sides: List.filled_by(corners.size, index => {
      (a, b) = (corners[index], corners[if index + 1 == corners.size { 0 } else { index + 1 }])
      if a.y <= b.y { Side { low: a, high: b } } else { Side { low: b, high: a } }
    }),
  }
}

pub type OutlineProblem = bad_line(BadLine) | corner_count | unreadable(io.Error)

// A repeated corner never causes a refusal: it counts toward the least, but not toward the most.
pub fn read(file: Path) -> Outline {
  var corners = List<Location>(), given = 0
  survey.each_location(file, corner => {
    given += 1
    if corners.last() != corner { corners.push(corner) }

    // The latest may yet turn out to close the outline.
    if corners.size - Int(corner == corners[0]) > max_corners { fail OutlineProblem.corner_count }
  }) catch e {
    fail match e {
      BadLine(bad) => OutlineProblem.bad_line(bad)
      io.Error(failure) => OutlineProblem.unreadable(failure)
      OutlineProblem(problem) => problem
    }
  }

  if given < min_corners { fail OutlineProblem.corner_count }
  Outline.new(corners)
}

spec fn Side.has(self, at: Location) -> Bool {
  double_area(@low, @high, at) == 0
    and (@low.x <= at.x <= @high.x or @high.x <= at.x <= @low.x)
    and @low.y <= at.y <= @high.y
}

// The side passes level with `at`, at a greater x.
spec fn Side.is_east_of(self, at: Location) -> Bool {
  @low.y <= at.y < @high.y
    and (at.x - @low.x) * (@high.y - @low.y) < (at.y - @low.y) * (@high.x - @low.x)
}

// On a side, or inside by the even-odd rule, by trying every side. `is_odd` stands for crossings
// that are already counted.
spec fn encloses(sides: [Side], at: Location, is_odd: Bool) -> Bool {
  opaque
  (any side in sides { side.has(at) })
    or (Int(is_odd) + sides.count(side => side.is_east_of(at))) % 2 == 1
}

proof fn order_is_ignored(sides: [Side], reordered: [Side]) {
  require is_permutation(reordered, sides)

  claim every at: Location {
    every is_odd: Bool {
      encloses(reordered, at, is_odd) == encloses(sides, at, is_odd)
    }
  }
}

fn Side.touches(self, at: Location) -> Bool {
  claim result == @has(at)

  @low.y <= at.y <= @high.y
    and min(@low.x, @high.x) <= at.x <= max(@low.x, @high.x)
    and turn(@low, @high, at) == 0
}

// A ray from `at` toward greater x crosses this side. A corner that's level with the ray counts as
// just below it, so the two sides that meet there are counted rightly.
fn Side.is_crossed_from(self, at: Location) -> Bool {
  claim result == @is_east_of(at)

  @low.y <= at.y < @high.y and turn(@low, @high, at) > 0
}

data Bounds { west: Coordinate, east: Coordinate, south: Coordinate, north: Coordinate }

spec fn Bounds.has(self, at: Location) -> Bool {
  @west <= at.x <= @east and @south <= at.y <= @north
}

// The side touches nothing within the bounds, and is crossed from everywhere there or nowhere.
spec fn Side.treats_alike(self, bounds: Bounds) -> Bool {
  every at: Location {
    if bounds.has(at) {
      not @has(at) and @is_east_of(at) == @is_east_of(Location { x: bounds.west, y: bounds.south })
    }
  }
}

// Far sides can be left out, once their crossings have been counted from any one place.
proof fn far_sides_drop_out(
  sides: [Side],
  near: Int,
  bounds: Bounds,
  first: Location,
  is_odd: Bool,
) {
  require 0 <= near <= sides.size, bounds.has(first)
  require every index in near..sides.size { sides[index].treats_alike(bounds) }

  spec far = sides[near..]
  spec is_now_odd = is_odd != (far.count(side => side.is_east_of(first)) % 2 == 1)
  claim every at: Location {
    if bounds.has(at) {
      encloses(sides[..near], at, is_now_odd) == encloses(sides, at, is_odd)
    }
  }
}

fn Side.is_far_from(self, bounds: Bounds) -> Bool {
  claim if result { @treats_alike(bounds) }

  Bounds { west, east, south, north } = bounds
  if north < @low.y or south > @high.y or west > max(@low.x, @high.x) { return true }

  // These corners of the bounds are the furthest to the side's left, and to its right.
  (left_y, right_y) = if @low.x <= @high.x { (north, south) } else { (south, north) }
  if turn(@low, @high, Location { x: west, y: left_y }) < 0 { return true }
  @low.y <= south and north < @high.y and turn(@low, @high, Location { x: east, y: right_y }) > 0
}

// Returns the points that are on a side, or inside by the even-odd rule, in the order they came.
// It's quickest for about `batch_size` at a time.
pub fn Outline.select(self, points: [Point]) -> List<Point> {
  claim result == points.filter(point => encloses(@sides, point.at, false))

  var batch = List.filled_by(points.size, index => index), sides = copy @sides
  var verdicts = List.filled(points.size, false)
  decide(points, edit batch, edit sides, false, true, edit verdicts)

  prove every index in 0..points.size {
    verdicts[index] == encloses(@sides, points[index].at, false)
  }

  var selected = List<Point>()
  for index, point in points {
    if verdicts[index] { selected.push(point) }
  }

  selected
}

// `produce` passes any number of points to the function that it's given. This selects from them a
// batch at a time, and calls `visit` with each one that's selected.
pub fn Outline.each_selected<E>(
  self,
  produce: fn(fn(Point) fails E) fails E,
  visit: fn(Point) fails E,
) {
  var batch = List<Point>()
  produce(point => {
    batch.push(point)
    if batch.size == batch_size {
      for selected in @select(batch) { visit(selected) }
      batch.clear()
    }
  })

  for selected in @select(batch) { visit(selected) }
}

// Sets the verdicts of the points whose indexes are in `batch`. `is_odd` says that their rays cross
// an odd number of the sides that have been left out. It reorders `batch` and `sides` in place,
// since a list for each part would take megabytes.
fn decide(
  points: [Point],
  edit batch: [Int],
  edit sides: [Side],
  is_odd: Bool,
  by_x: Bool,
  edit verdicts: [Bool],
) {
  require verdicts.size == points.size

  claim is_permutation(sides, old sides)
  claim every index in 0..points.size {
    verdicts[index]
      == if (old batch).has(index) {
        encloses(old sides, points[index].at, is_odd)
      } else {
        (old verdicts)[index]
      }
  }

  if batch.size <= 4 or sides.is_empty() {
    for index in batch { verdicts[index] = is_within(points[index].at, sides, is_odd) }
    return
  }

  bounds = bounds_of(points, batch)
  near = put_near_first(edit sides, bounds)
  first = points[batch[0]].at
  is_now_odd = is_odd != crosses_odd_number(first, sides[near..])
  spec near_sides = sides[..near]
  proof order_is_ignored(old sides, sides)
  proof far_sides_drop_out(sides, near, bounds, first, is_odd)
  prove every index in batch {
    encloses(near_sides, points[index].at, is_now_odd)
      == encloses(old sides, points[index].at, is_odd)
  }

  batch.sort_by_int(index => if by_x { points[index].at.x } else { points[index].at.y })
  middle = batch.size / 2
  spec (lower, upper) = (batch[..middle], batch[middle..])
  prove every index: Int {
    (old batch).has(index) == (lower.has(index) or upper.has(index))
  }

  decide(points, edit batch[..middle], edit sides[..near], is_now_odd, not by_x, edit verdicts)

  // That has reordered the near sides, which makes no difference to the other half.
  proof order_is_ignored(near_sides, sides[..near])
  spec reordered = sides[..near]
  prove every index in upper {
    encloses(reordered, points[index].at, is_now_odd)
      == encloses(old sides, points[index].at, is_odd)
  } by {
    prove encloses(reordered, points[index].at, is_now_odd)
      == encloses(near_sides, points[index].at, is_now_odd)
  }

  decide(points, edit batch[middle..], edit sides[..near], is_now_odd, not by_x, edit verdicts)
}

fn is_within(at: Location, sides: [Side], is_odd: Bool) -> Bool {
  claim result == encloses(sides, at, is_odd)

  sides.any(side => side.touches(at)) or is_odd != crosses_odd_number(at, sides)
}

fn crosses_odd_number(at: Location, sides: [Side]) -> Bool {
  claim result == (sides.count(side => side.is_east_of(at)) % 2 == 1)

  sides.count(side => side.is_crossed_from(at)) % 2 == 1
}

// Returns the number of sides that aren't far.
fn put_near_first(edit sides: [Side], bounds: Bounds) -> Int {
  claim is_permutation(sides, old sides) and 0 <= result <= sides.size
  claim every index in result..sides.size { sides[index].treats_alike(bounds) }

  var near = 0
  for index in 0..sides.size {
    if sides[index].is_far_from(bounds) { continue }
    sides.swap(near, index)
    near += 1
  }

  near
}

fn bounds_of(points: [Point], batch: [Int]) -> Bounds {
  require batch.size > 0

  claim every index in batch { 0 <= index < points.size and result.has(points[index].at) }

  first = points[batch[0]].at
  var bounds = Bounds { west: first.x, east: first.x, south: first.y, north: first.y }
  for index in batch {
    at = points[index].at
    bounds = Bounds {
      west: min(bounds.west, at.x),
      east: max(bounds.east, at.x),
      south: min(bounds.south, at.y),
      north: max(bounds.north, at.y),
    }
  }

  bounds
}
