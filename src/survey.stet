// Points as people write them: metres, to the millimetre.
import ./geometry { Coordinate, Height, Location, Point }

pub type Metres = Decimal(3)

// With its line ending. A file that has none mustn't be read into memory as one line.
pub const max_line_bytes = 64 << 10

pub table Mistake  | message: LogLine {
  field_count      | "expected three numbers: x, y and height"
  not_a_number     | "expected a number of metres, with no digit finer than a millimetre"
  coordinate_range | "x and y have to be within 1,000,000,000 m of zero"
  height_range     | "a height has to be within 1,000,000 m of zero"
  too_long         | "a line has to end with a line feed, within 64 KiB"
  carriage_return  | "a line has to end with a line feed, and not a carriage return alone"
}

// Reads "x y height" or "x,y,height". Returns none for a blank line, or one that starts with #.
pub fn parse_line(line: [u8]) -> Point? {
  text = line.trim()

  // What follows one looks like a line of its own, so it mustn't be skipped as part of a comment.
  if text.has('\r') { fail Mistake.carriage_return }
  if text.is_empty() or text.starts_with("#") { return none }

  // A line has one kind of separator, so that a decimal comma is never taken for one.
  fields = if text.has(',') {
    text.split(',').map(field => field.trim())
  } else {
    text.words().list()
  }

  [x, y, height] = fields else fail Mistake.field_count
  Point {
    at: Location { x: parse_coordinate(x), y: parse_coordinate(y) },
    height: Height.of(parse_millimetres(height)) else fail Mistake.height_range,
  }
}

fn parse_coordinate(field: [u8]) -> Coordinate {
  Coordinate.of(parse_millimetres(field)) else fail Mistake.coordinate_range
}

fn parse_millimetres(field: [u8]) -> Int {
  text = field.utf8() else fail Mistake.not_a_number
  (Metres.read(text) else fail Mistake.not_a_number).units
}

pub fn metres(millimetres: Int) -> Metres { Metres.units(millimetres) }

pub fn location_text(at: Location) -> Text { "{metres(at.x)} {metres(at.y)}" }

pub fn point_text(point: Point) -> Text { "{location_text(point.at)} {metres(point.height)}" }
