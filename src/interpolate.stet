// Values between surveyed points. Each is worked out exactly, and rounded once, to the millimetre.
import ./geometry { Coordinate, Height, Location, Point, Product, double_area, turn }

pub type Weight = Product where it >= 0

// `value` is a whole number that's nearest to `sum / total`.
pub spec fn is_nearest(value: Int, sum: Int, total: Int) -> Bool {
  -total <= 2 * (value * total - sum) <= total
}

// The weighted mean of three values. A tie goes to the even number.
fn blend(
  a: Coordinate,
  of_a: Weight,
  b: Coordinate,
  of_b: Weight,
  c: Coordinate,
  of_c: Weight,
) -> Coordinate {
  require of_a + of_b + of_c > 0

  claim is_nearest(result, a * of_a + b * of_b + c * of_c, of_a + of_b + of_c)
  claim min(a, min(b, c)) <= result <= max(a, max(b, c))

  sum = of_a * a + of_b * b + of_c * c
  Int(sum.div_round(of_a + of_b + of_c, :half_even) else panic("the total weight is positive"))
}

// `at` has to be in the triangle or on its edge, and the corners have to run counterclockwise.
pub fn height_in_triangle(a: Point, b: Point, c: Point, at: Location) -> Height {
  // It's the height of the plane through the corners, by Cramer's rule.
  spec area = double_area(a.at, b.at, c.at)
  spec slope_x =
    (b.height - a.height) * (c.at.y - a.at.y) - (c.height - a.height) * (b.at.y - a.at.y)
  spec slope_y =
    (c.height - a.height) * (b.at.x - a.at.x) - (b.height - a.height) * (c.at.x - a.at.x)
  claim is_nearest(
    result,
    a.height * area + slope_x * (at.x - a.at.x) + slope_y * (at.y - a.at.y),
    area,
  )

  // It makes up no hill or hollow.
  claim min(a.height, min(b.height, c.height)) <= result <= max(a.height, max(b.height, c.height))

  blend(
    a.height,
    turn(b.at, c.at, at),
    b.height,
    turn(c.at, a.at, at),
    c.height,
    turn(a.at, b.at, at),
  )
}

// The point that divides the edge from `a` to `b` in the ratio of `from_a` to `from_b`.
pub fn point_between(a: Point, from_a: Weight, b: Point, from_b: Weight) -> Point {
  claim is_nearest(result.at.x, a.at.x * from_b + b.at.x * from_a, from_a + from_b)
  claim is_nearest(result.at.y, a.at.y * from_b + b.at.y * from_a, from_a + from_b)
  claim is_nearest(result.height, a.height * from_b + b.height * from_a, from_a + from_b)
  claim min(a.height, b.height) <= result.height <= max(a.height, b.height)

  Point {
    at: Location {
      x: between(a.at.x, from_a, b.at.x, from_b),
      y: between(a.at.y, from_a, b.at.y, from_b),
    },
    height: between(a.height, from_a, b.height, from_b),
  }
}

pub fn between(a: Coordinate, from_a: Weight, b: Coordinate, from_b: Weight) -> Coordinate {
  blend(a, from_b, b, from_a, b, 0)
}

// `at` has to be on the edge from `a` to `b`.
pub fn height_on_edge(a: Point, b: Point, at: Location) -> Height {
  point_between(a, grid_distance(a.at, at), b, grid_distance(b.at, at)).height
}

// Along one line this is in proportion to the true distance, and it's a whole number.
fn grid_distance(a: Location, b: Location) -> Int { (a.x - b.x).abs() + (a.y - b.y).abs() }
