import ./fixtures { scattered }
import ./geometry { max_coordinate }
import ./plain { GridPoint, on_grid, point }

fn outline_of(corners: [Point]) -> Outline { Outline.new(corners.map(corner => corner.at)) }

fn expect_plain_selection(corners: [Point], points: [Point]) {
  expect outline_of(corners).select(points) == points.filter(p => plain.is_within(corners, p))
}

// These are at, between and beyond the points of a grid whose spacing is 2.
fn places() -> List<Point> { List.filled_by(13 * 13, i => point(i % 13 - 1, i / 13 - 1)) }

test "an outline selects what the plain model does" (corners: List<GridPoint>) {
  expect_plain_selection(on_grid(corners, 2), places())
}

test "so it does from points that repeat, or are in no order" (
  corners: List<GridPoint>,
  points: List<GridPoint>,
) {
  expect_plain_selection(on_grid(corners), on_grid(points))
}

test "so it does when hundreds of sides cross" {
  width = each(15, 2000)
  expect_plain_selection(scattered(1, 300, width), scattered(2, 3000, width))
}

test "it doesn't matter which way round the corners go, or if they repeat" (grid: List<GridPoint>) {
  corners = on_grid(grid, 2)
  expected = outline_of(corners).select(places())
  expect outline_of(corners.reversed()).select(places()) == expected
  expect outline_of(corners.flat_map(p => [p, p]) + corners.first_items(1)).select(places())
    == expected
}

test "going round twice leaves only the sides" {
  square: List<Point> = [point(0, 0), point(4, 0), point(4, 4), point(0, 4)]
  points = [point(2, 2), point(4, 1), point(5, 1)]
  expect outline_of(square).select(points) == [point(2, 2), point(4, 1)]
  expect outline_of(square + square).select(points) == [point(4, 1)]
}

test "a side across the whole range is exact to the millimetre" {
  far = max_coordinate
  outline = outline_of([point(-far, -far), point(far, far), point(-far, far)])
  points = List.filled_by(9, i => point(far - 2 + i % 3, far - 2 + i / 3))
  expect outline.select(points) == points.filter(p => p.at.y >= p.at.x)
}
