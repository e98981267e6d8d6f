// Builds meshes for tests, which have to provide a fake disk.
import io
import random
import ./geometry { Point }
import ./insert { insert }
import ./mesh { Mesh }
import ./page_cache { Capacity }
import ./plain { key, point }
import ./scan

pub fn mesh_of(survey: [Point], cache_pages: Capacity = 64) -> Mesh {
  io.remove_tree("model")
  mesh.create("model")
  var built = Mesh.open("model", :read_write, cache_pages)
  for each_point in survey { insert(edit built, each_point) }
  built
}

// Points from 0 up to `width` in both directions.
pub fn scattered(seed: Int, count: Size, width: Int) -> List<Point> {
  var rng = random.new(seed)
  List.filled_by(count, _ => point(rng.below(width), rng.below(width), rng.below(9000)))
}

// Two dense lines of points, with long, thin triangles between them.
pub fn transects() -> List<Point> { List.filled_by(2000, i => point(i / 2, i % 2 * 100_000)) }

// The 108 whole locations that are 1,105 from the origin.
pub fn circle() -> List<Point> {
  var points = List<Point>()
  for x in -1105..=1105 {
    y = (1105 * 1105 - x * x).isqrt()
    if x * x + y * y != 1105 * 1105 { continue }
    points.push(point(x, y))
    if y != 0 { points.push(point(x, -y)) }
  }

  points
}

pub fn stored_points(edit built: Mesh) -> List<Point> {
  var found = List<Point>()
  scan.each_point(edit built, p => found.push(p))
  found.sorted_by(p => key(p))
}

// The real triangles, in the order that `plain.triangles` gives them.
pub fn stored_triangles(edit built: Mesh) -> List<[Point; 3]> {
  var found = List<[Point; 3]>()
  for page in 1..built.page_count() {
    for first in built.triangles_in(page) {
      for edge in [first, first.next(), first.previous()] {
        triangle = built.triangle(edge)
        (some(a), some(b), some(c)) = (triangle.a, triangle.b, triangle.c) else continue
        if key(a) < key(b) and key(a) < key(c) { found.push([a, b, c]) }
      }
    }
  }

  found.sorted_by(corners => (key(corners[0]), key(corners[1])))
}
