// Points, and the exact tests that decide the shape of the mesh. All lengths are millimetres.

// A million kilometres, which is beyond any map projection. It keeps the tests within 128 bits.
pub const max_coordinate = 1_000_000_000_000
pub const max_height = 1_000_000_000

pub type Coordinate = Int where -max_coordinate <= it <= max_coordinate
pub type Height = Int where -max_height <= it <= max_height

pub data Location { x: Coordinate, y: Coordinate }
pub data Point { at: Location, height: Height }

const max_span = 2 * max_coordinate
const max_product = 2 * i128(max_span) * max_span

type Span = Int where -max_span <= it <= max_span

// A cross product or a dot product of two vectors between locations.
pub type Product = i128 where -max_product <= it <= max_product

// Numbers all the locations, by x and then by y.
pub spec fn ordinal(at: Location) -> Int { at.x * (max_span + 1) + at.y }

// Orders locations by x, and then by y. Along any straight line, that's their order on the line.
pub fn Location.precedes(self, other: Location) -> Bool {
  claim result == (ordinal(self) < ordinal(other))

  @x < other.x or (@x == other.x and @y < other.y)
}

fn add_products(a: Span, b: Span, c: Span, d: Span) -> Product {
  claim never panics
  claim result == a * b + c * d

  i128(a) * b + i128(c) * d
}

// The shoelace formula.
pub spec fn double_area(a: Location, b: Location, c: Location) -> Int {
  (a.x * b.y - b.x * a.y) + (b.x * c.y - c.x * b.y) + (c.x * a.y - a.x * c.y)
}

// Returns twice the triangle's area. It's positive if `c` is to the left of the line from `a` to
// `b`, negative if it's to the right, and zero if it's on the line.
pub fn turn(a: Location, b: Location, c: Location) -> Product {
  claim never panics
  claim result == double_area(a, b, c)

  add_products(b.x - a.x, c.y - a.y, a.y - b.y, c.x - a.x)
}

// The square of the distance between two locations.
pub spec fn square(a: Location, b: Location) -> Int {
  (a.x - b.x) * (a.x - b.x) + (a.y - b.y) * (a.y - b.y)
}

pub fn squared_distance(a: Location, b: Location) -> Product {
  claim never panics
  claim result == square(a, b)

  add_products(a.x - b.x, a.x - b.x, a.y - b.y, a.y - b.y)
}

// How far `at` is along the line from `a` to `b`. It's 0 at `a`, and `square(a, b)` at `b`.
pub spec fn along(a: Location, b: Location, at: Location) -> Int {
  (b.x - a.x) * (at.x - a.x) + (b.y - a.y) * (at.y - a.y)
}

pub fn progress(a: Location, b: Location, at: Location) -> Product {
  claim never panics
  claim result == along(a, b, at)

  add_products(b.x - a.x, at.x - a.x, b.y - a.y, at.y - a.y)
}

// `at` is on the edge from `a` to `b`, and isn't at either end.
pub spec fn is_between(a: Location, b: Location, at: Location) -> Bool {
  double_area(a, b, at) == 0 and along(a, b, at) > 0 and along(b, a, at) > 0
}

// A location on the line of one of a triangle's edges, placed by its sides of the other two.
pub proof fn place_on_edge(a: Location, b: Location, c: Location, at: Location) {
  require double_area(a, b, c) > 0, double_area(a, b, at) == 0

  claim is_between(a, b, at) == (double_area(b, c, at) > 0 and double_area(c, a, at) > 0)
  claim if double_area(c, a, at) == 0 { at == a }

  area = double_area(a, b, c)
  prove along(a, b, at) * area == double_area(c, a, at) * square(a, b)
  prove along(b, a, at) * area == double_area(b, c, at) * square(a, b)
  prove square(a, b) > 0
  prove (at.x - a.x) * area == double_area(c, a, at) * (b.x - a.x)
  prove (at.y - a.y) * area == double_area(c, a, at) * (b.y - a.y)
}

// Of three locations on one line, the second in order is between the other two.
pub proof fn middle_is_between(a: Location, at: Location, b: Location) {
  require double_area(a, b, at) == 0
  require (a.precedes(at) and at.precedes(b)) or (b.precedes(at) and at.precedes(a))

  claim is_between(a, b, at)

  // From each end, `at` lies in the direction of the other end.
  order_gives_direction(a, b, at)
  order_gives_direction(b, a, at)
}

proof fn order_gives_direction(a: Location, b: Location, at: Location) {
  require double_area(a, b, at) == 0
  require (a.precedes(b) and a.precedes(at)) or (b.precedes(a) and at.precedes(a))

  claim along(a, b, at) > 0

  prove along(a, b, at) * (b.x - a.x) == (at.x - a.x) * square(a, b)
}

// Lift each location onto the bowl z = x² + y². A point is inside a triangle's circle just when
// it's then below the triangle's plane, so a Delaunay mesh is the one that lies lowest.
pub spec fn lift(a: Location) -> Int { a.x * a.x + a.y * a.y }

// Six times the volume below a lifted triangle.
pub spec fn lifted_volume(a: Location, b: Location, c: Location) -> Int {
  double_area(a, b, c) * (lift(a) + lift(b) + lift(c))
}

// The textbook in-circle determinant. If a, b and c run counterclockwise, it's positive when `d` is
// inside their circle, and zero when it's on it.
pub spec fn circle_determinant(a: Location, b: Location, c: Location, d: Location) -> Int {
  lift(a) * double_area(b, c, d)
    - lift(b) * double_area(a, c, d)
    + lift(c) * double_area(a, b, d)
    - lift(d) * double_area(a, b, c)
}

const digit_base = 1 << 41

// A number of up to 168 bits, whose value is `high * digit_base + low`.
data Wide { high: WidePart, low: WidePart }

type WidePart = i128 where -max_product * (2 * digit_base) <= it <= max_product * (2 * digit_base)

fn multiply(a: Product, b: Product) -> Wide {
  claim never panics
  claim result.high * digit_base + result.low == a * b

  Wide { high: a / digit_base * b, low: a % digit_base * b }
}

fn sign_of_sum(a: Wide, b: Wide, c: Wide) -> Int {
  spec sum = (a.high + b.high + c.high) * digit_base + a.low + b.low + c.low
  claim never panics
  claim (result > 0) == (sum > 0) and (result < 0) == (sum < 0)

  low = a.low + b.low + c.low
  high = a.high + b.high + c.high + low / digit_base
  Int(if high != 0 { high.sign() } else { (low % digit_base).sign() })
}

// The vector between two locations that are within about 1,000 km, as nearly all neighbors are.
data ShortVector { x: ShortSpan, y: ShortSpan }

type ShortSpan = Int where -(1 << 30) < it < 1 << 30
type ShortProduct = Int where -(1 << 61) <= it <= 1 << 61
type ShortTerm = i128 where -(i128(1) << 122) <= it <= i128(1) << 122

inline fn short_vector(from: Location, to: Location) -> ShortVector? {
  ShortVector { x: try ShortSpan.of(to.x - from.x), y: try ShortSpan.of(to.y - from.y) }
}

fn add_short_products(a: ShortSpan, b: ShortSpan, c: ShortSpan, d: ShortSpan) -> ShortProduct {
  claim never panics
  claim result == a * b + c * d

  a * b + c * d
}

// One of the determinant's three terms.
fn short_term(a: ShortVector, b: ShortVector, c: ShortVector) -> ShortTerm {
  claim never panics
  claim result == (a.x * a.x + a.y * a.y) * (b.x * c.y - c.x * b.y)

  i128(add_short_products(a.x, a.x, a.y, a.y)) * add_short_products(b.x, c.y, -c.x, b.y)
}

// Returns the sign of `circle_determinant`.
fn circle_side(a: Location, b: Location, c: Location, d: Location) -> Int {
  claim never panics
  claim (result > 0) == (circle_determinant(a, b, c, d) > 0)
  claim (result < 0) == (circle_determinant(a, b, c, d) < 0)

  if (short_vector(d, a), short_vector(d, b), short_vector(d, c)) is (some(u), some(v), some(w)) {
    return Int((short_term(u, v, w) + short_term(v, w, u) + short_term(w, u, v)).sign())
  }

  sign_of_sum(
    multiply(squared_distance(a, d), turn(d, b, c)),
    multiply(squared_distance(b, d), turn(d, c, a)),
    multiply(squared_distance(c, d), turn(d, a, b)),
  )
}

fn later(a: Location, b: Location) -> Location {
  if a.precedes(b) { b } else { a }
}

// Says whether the edge from `a` to `b` should give way to the one between `left` and `right`,
// which are the far corners of the triangles on its two sides.
//
// If all four are on one circle, the last of them counts as just outside it. So a set of points has
// only one mesh, whatever order they're added in.
pub fn should_flip(a: Location, b: Location, left: Location, right: Location) -> Bool {
  claim never panics
  claim if circle_determinant(a, b, left, right) > 0 { result }
  claim if circle_determinant(a, b, left, right) < 0 { not result }

  // On a tie, the edge that's kept is the one that avoids the last of the four.
  spec last = max(max(ordinal(a), ordinal(b)), max(ordinal(left), ordinal(right)))
  claim if circle_determinant(a, b, left, right) == 0 {
    result == (ordinal(left) != last and ordinal(right) != last)
  }

  side = circle_side(a, b, left, right)
  if side != 0 { side > 0 } else { later(left, right).precedes(later(a, b)) }
}

// The two triangles that share an edge agree on whether to flip it.
pub proof fn both_sides_agree(a: Location, b: Location, left: Location, right: Location) {
  claim should_flip(a, b, left, right) == should_flip(b, a, right, left)
}

// An edge that a flip has made is never flipped straight back, even on a tie.
pub proof fn flip_is_not_undone(a: Location, b: Location, left: Location, right: Location) {
  claim not (should_flip(a, b, left, right) and should_flip(right, left, a, b))
}

// Adds up the later end of each of a triangle's edges.
spec fn lateness(a: Location, b: Location, c: Location) -> Int {
  max(ordinal(a), ordinal(b)) + max(ordinal(b), ordinal(c)) + max(ordinal(c), ordinal(a))
}

// A flip lowers the lifted surface, or if the four points are on one circle, it leaves that as it
// was and lowers the lateness. Both are sums over the triangles, so no series of flips can lead
// back to a mesh that it has been through, however long it is.
pub proof fn flip_lowers_surface(a: Location, b: Location, left: Location, right: Location) {
  spec before = lifted_volume(a, b, left) + lifted_volume(b, a, right)
  spec after = lifted_volume(left, a, right) + lifted_volume(left, right, b)
  claim if should_flip(a, b, left, right) {
    after < before or (after == before and circle_determinant(a, b, left, right) == 0)
  }

  claim if should_flip(a, b, left, right) and after == before {
    lateness(left, a, right) + lateness(left, right, b)
      < lateness(a, b, left) + lateness(b, a, right)
  }
}

// A flip never folds the mesh. Where a point is inside its neighbor's circle, both new triangles
// run counterclockwise, and they have the same area as the old two.
pub proof fn flip_does_not_fold(a: Location, b: Location, left: Location, right: Location) {
  require double_area(a, b, left) > 0, double_area(b, a, right) > 0
  require should_flip(a, b, left, right)

  claim double_area(left, a, right) > 0 and double_area(left, right, b) > 0
  claim double_area(left, a, right) + double_area(left, right, b)
    == double_area(a, b, left) + double_area(b, a, right)

  corner_is_convex(a, b, left, right)
  corner_is_convex(b, a, right, left)
}

proof fn corner_is_convex(a: Location, b: Location, left: Location, right: Location) {
  require double_area(a, b, left) > 0, double_area(b, a, right) > 0
  require circle_determinant(a, b, left, right) >= 0

  claim double_area(left, a, right) > 0

  // This is the determinant with `a` as the origin. Every term on the right is positive or zero.
  prove square(a, b) * double_area(left, a, right)
    == circle_determinant(a, b, left, right)
      + square(a, left) * double_area(b, a, right)
      + square(a, right) * double_area(a, b, left)
  prove square(a, b) >= 0 and square(a, right) >= 0 and square(a, left) > 0
}
