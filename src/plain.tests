// A slow model of the terrain, written from the spec and NOTES.md. It shares only its data types
// with the program, and only works for coordinates up to a few thousand.
import ./geometry { Location, Point }

pub fn point(x: Int, y: Int, height: Int = 0) -> Point { Point { at: Location { x, y }, height } }

// On so small a grid, points often repeat, or share a line or a circle.
pub type GridIndex = Int where 0 <= it <= 5
pub data GridPoint { x: GridIndex, y: GridIndex, height: i16 }

// An outline's corners.
pub type Corners = List<GridPoint> where it.size >= 3

// This reaches a little beyond a grid whose spacing is 3.
pub type Near = Int where -2 <= it <= 17

pub fn on_grid(points: [GridPoint], spacing: Int = 1) -> List<Point> {
  points.map(each_point => point(each_point.x * spacing, each_point.y * spacing, each_point.height))
}

// Points on one line through the origin, which may slope either way.
pub fn on_line(along: [i8], direction: GridPoint) -> List<Point> {
  along.map(n => point(direction.x * n, (direction.y - 2) * n, n))
}

pub fn key(p: Point) -> (Int, Int) { (p.at.x, p.at.y) }

// The last height given for each location, in order of x and then y.
pub fn distinct_points(survey: [Point]) -> List<Point> {
  Map.of(survey, p => (key(p), p)).values().sorted_by(p => key(p))
}

pub fn area(a: Point, b: Point, c: Point) -> Int {
  a.at.x * (b.at.y - c.at.y) + b.at.x * (c.at.y - a.at.y) + c.at.x * (a.at.y - b.at.y)
}

// Compares the distances of `a` and `p` from the middle of the circle through a, b and c.
fn is_in_circle(a: Point, b: Point, c: Point, p: Point) -> Bool {
  (la, lb, lc) = (lifted(a), lifted(b), lifted(c))
  scale = 2 * i128(area(a, b, c))
  middle_x = la * (b.at.y - c.at.y) + lb * (c.at.y - a.at.y) + lc * (a.at.y - b.at.y)
  middle_y = la * (c.at.x - b.at.x) + lb * (a.at.x - c.at.x) + lc * (b.at.x - a.at.x)
  distances = [a, p].map(q => {
    (dx, dy) = (scale * q.at.x - middle_x, scale * q.at.y - middle_y)
    dx * dx + dy * dy
  })

  if distances[0] != distances[1] { return distances[1] < distances[0] }

  // The four make a quadrilateral, whose diagonal mustn't touch the last of them.
  last = [a, b, c, p].max_by(q => key(q))
  [(a, b), (b, c), (c, a)].any(
    ((from, to)) => area(from, to, p) < 0 and (last == from or last == to)
  )
}

fn lifted(p: Point) -> i128 { i128(p.at.x * p.at.x + p.at.y * p.at.y) }

// Every triangle with an empty circle, counterclockwise from its first corner, in order.
pub fn triangles(survey: [Point]) -> List<[Point; 3]> {
  points = distinct_points(survey)
  var found = List<[Point; 3]>()
  for index, a in points {
    for b in points[index + 1..] {
      for c in points[index + 1..] {
        if area(a, b, c) <= 0 { continue }
        if not points.any(p => p != a and p != b and p != c and is_in_circle(a, b, c, p)) {
          found.push([a, b, c])
        }
      }
    }
  }

  found
}

fn rounded(sum: Int, total: Int) -> Int { sum.mul_div(1, total, :half_even) else panic("it fits") }

// The edges of the triangles, or if there are none, the links along the line of points.
pub fn edges(survey: [Point]) -> List<(Point, Point)> {
  found = triangles(survey).flat_map(t => [(t[0], t[1]), (t[1], t[2]), (t[2], t[0])])
  if not found.is_empty() { return found }
  points = distinct_points(survey)
  List.filled_by(max(points.size - 1, 0), i => (points[i], points[i + 1]))
}

fn dot(from: Point, a: Point, b: Point) -> Int {
  (a.at.x - from.at.x) * (b.at.x - from.at.x) + (a.at.y - from.at.y) * (b.at.y - from.at.y)
}

pub fn height(survey: [Point], at: Location) -> Int? {
  p = point(at.x, at.y)
  if survey.last_where(surveyed => surveyed.at == at) is some(same) { return same.height }
  for t in triangles(survey) {
    weights = [area(t[1], t[2], p), area(t[2], t[0], p), area(t[0], t[1], p)]
    if weights.all(weight => weight >= 0) {
      sum = weights[0] * t[0].height + weights[1] * t[1].height + weights[2] * t[2].height
      return rounded(sum, weights.sum())
    }
  }

  for (a, b) in edges(survey) {
    if area(a, b, p) == 0 and dot(p, a, b) < 0 {
      return rounded(a.height * dot(b, a, p) + b.height * dot(a, b, p), dot(a, b, b))
    }
  }

  none
}

// Tries the line against every point and edge, and sorts what it meets by how far along that is.
pub fn section(survey: [Point], from: Location, to: Location) -> List<Point> {
  (start, end) = (point(from.x, from.y), point(to.x, to.y))
  var met = List<(F64, Point)>()
  if height(survey, from) is some(h) { met.push((0.0, point(from.x, from.y, h))) }
  if from != to and height(survey, to) is some(h) { met.push((1.0, point(to.x, to.y, h))) }
  for p in distinct_points(survey) {
    if area(start, end, p) == 0 and dot(p, start, end) < 0 {
      met.push((F64(dot(start, p, end)) / F64(dot(start, end, end)), p))
    }
  }

  for (a, b) in edges(survey) {
    (off_a, off_b) = (area(start, end, a), area(start, end, b))
    (off_start, off_end) = (area(a, b, start), area(a, b, end))
    if off_a * off_b >= 0 or off_start * off_end >= 0 { continue }
    values = [(a.at.x, b.at.x), (a.at.y, b.at.y), (a.height, b.height)].map(((at_a, at_b)) => {
      rounded(at_a * off_b.abs() + at_b * off_a.abs(), off_a.abs() + off_b.abs())
    })

    share = F64(off_start.abs()) / F64(off_start.abs() + off_end.abs())
    met.push_unique((share, point(values[0], values[1], values[2])))
  }

  met.sorted_by(((share, _)) => share).map(((_, p)) => p)
}

// On a side, or inside by the even-odd rule. The ray is so steep that it meets no corner.
pub fn is_within(corners: [Point], p: Point) -> Bool {
  far = point(p.at.x + 1, p.at.y + 100_000)
  var crossings = 0
  for index, a in corners {
    b = corners[(index + 1) % corners.size]
    if area(a, b, p) == 0 and dot(p, a, b) <= 0 { return true }
    crossings += Int(
      area(p, far, a).sign() * area(p, far, b).sign() < 0
        and area(a, b, p).sign() * area(a, b, far).sign() < 0
    )
  }

  crossings % 2 == 1
}

// The chosen points are taken out, and surveyed again where the sums put them.
pub fn shifted(
  points: [Point],
  is_chosen: fn(Point) -> Bool,
  x: Int,
  y: Int,
  up: Int,
) -> List<Point> {
  moved = points.filter(p => is_chosen(p)).map(p => point(p.at.x + x, p.at.y + y, p.height + up))
  distinct_points(points.filter(p => not is_chosen(p)) + moved)
}
