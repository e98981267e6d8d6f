// Values between surveyed points. Each is worked out exactly, and rounded once, to the millimetre.
import ./geometry {
  Coordinate, Height, Location, Point, Product, along, double_area, is_between, progress, square,
  turn,
}

pub type Weight = Product where it >= 0

// `value` is a whole number that's nearest to `sum / total`.
pub spec fn is_nearest(value: Int, sum: Int, total: Int) -> Bool {
  -total <= 2 * (value * total - sum) <= total
}

// The height of the plane through the corners, times `double_area`, by Cramer's rule.
spec fn plane_sum(a: Point, b: Point, c: Point, at: Location) -> Int {
  slope_x = (b.height - a.height) * (c.at.y - a.at.y) - (c.height - a.height) * (b.at.y - a.at.y)
  slope_y = (c.height - a.height) * (b.at.x - a.at.x) - (b.height - a.height) * (c.at.x - a.at.x)
  a.height * double_area(a.at, b.at, c.at) + slope_x * (at.x - a.at.x) + slope_y * (at.y - a.at.y)
}

pub spec fn is_plane_height(height: Int, a: Point, b: Point, c: Point, at: Location) -> Bool {
  is_nearest(height, plane_sum(a, b, c, at), double_area(a.at, b.at, c.at))
}

// The height of the straight line from `a` to `b`, times the square of the edge's length.
spec fn edge_sum(a: Point, b: Point, at: Location) -> Int {
  a.height * square(a.at, b.at) + (b.height - a.height) * along(a.at, b.at, at)
}

pub spec fn is_edge_height(height: Int, a: Point, b: Point, at: Location) -> Bool {
  is_nearest(height, edge_sum(a, b, at), square(a.at, b.at))
}

// The weighted mean of three values. A tie goes to the even number.
fn blend(
  a: Coordinate,
  of_a: Weight,
  b: Coordinate,
  of_b: Weight,
  c: Coordinate,
  of_c: Weight,
) -> Coordinate {
  require of_a + of_b + of_c > 0

  claim is_nearest(result, a * of_a + b * of_b + c * of_c, of_a + of_b + of_c)
  claim min(a, min(b, c)) <= result <= max(a, max(b, c))

  sum = of_a * a + of_b * b + of_c * c
  Int(sum.div_round(of_a + of_b + of_c, :half_even) else panic("the total weight is positive"))
}

// `at` has to be in the triangle or on its edge, and the corners have to run counterclockwise.
pub fn height_in_triangle(a: Point, b: Point, c: Point, at: Location) -> Height {
  claim is_plane_height(result, a, b, c, at)

  // It makes up no hill or hollow.
  claim min(a.height, min(b.height, c.height)) <= result <= max(a.height, max(b.height, c.height))

  blend(
    a.height,
    turn(b.at, c.at, at),
    b.height,
    turn(c.at, a.at, at),
    c.height,
    turn(a.at, b.at, at),
  )
}

// The point that divides the edge from `a` to `b` in the ratio of `from_a` to `from_b`.
pub fn point_between(a: Point, from_a: Weight, b: Point, from_b: Weight) -> Point {
  claim is_nearest(result.at.x, a.at.x * from_b + b.at.x * from_a, from_a + from_b)
  claim is_nearest(result.at.y, a.at.y * from_b + b.at.y * from_a, from_a + from_b)
  claim is_nearest(result.height, a.height * from_b + b.height * from_a, from_a + from_b)
  claim min(a.height, b.height) <= result.height <= max(a.height, b.height)

  Point {
    at: Location {
      x: between(a.at.x, from_a, b.at.x, from_b),
      y: between(a.at.y, from_a, b.at.y, from_b),
    },
    height: between(a.height, from_a, b.height, from_b),
  }
}

pub fn between(a: Coordinate, from_a: Weight, b: Coordinate, from_b: Weight) -> Coordinate {
  blend(a, from_b, b, from_a, b, 0)
}

// `at` has to be on the edge from `a` to `b`.
pub fn height_on_edge(a: Point, b: Point, at: Location) -> Height {
  claim is_edge_height(result, a, b, at)
  claim min(a.height, b.height) <= result <= max(a.height, b.height)

  between(a.height, progress(a.at, b.at, at), b.height, progress(b.at, a.at, at))
}

// The surface has no step at an edge: the height there is also that of any triangle beside it.
pub proof fn edge_meets_plane(height: Int, a: Point, b: Point, c: Point, at: Location) {
  require is_between(a.at, b.at, at), double_area(a.at, b.at, c.at) > 0
  require is_edge_height(height, a, b, at)

  claim is_plane_height(height, a, b, c, at)

  (length, area) = (square(a.at, b.at), double_area(a.at, b.at, c.at))
  same_fraction(height, edge_sum(a, b, at), length, plane_sum(a, b, c, at), area)
}

proof fn same_fraction(value: Int, sum: Int, total: Int, other_sum: Int, other_total: Int) {
  require total > 0, other_total > 0, sum * other_total == other_sum * total
  require is_nearest(value, sum, total)

  claim is_nearest(value, other_sum, other_total)
}
