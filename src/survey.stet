// Points as people write them: metres, to the millimetre.
import io
import ./geometry { Coordinate, Height, Location, Point }

pub type Metres = Decimal(3)

// With its line ending. A file that has none mustn't be read into memory as one line.
const max_line_bytes = 64 << 10

pub table Mistake  | message: LogLine {
  field_count      | "expected three numbers: x, y and height"
  location_fields  | "expected two or three numbers: x, y and perhaps a height"
  not_a_number     | "expected a number of metres, with no digit finer than a millimetre"
  coordinate_range | "x and y have to be within 1,000,000,000 m of zero"
  height_range     | "a height has to be within 1,000,000 m of zero"
  too_long         | "a line has to end with a line feed, within 64 KiB"
  carriage_return  | "a line has to end with a line feed, and not a carriage return alone"
}

pub data BadLine { number: Int, mistake: Mistake }

// Calls `visit` with each point of a survey, which is in a file or else on standard input.
pub fn each_point<E>(file: Path?, visit: fn(Point) fails E | BadLine | io.Error) {
  each_parsed(file, parse_line, visit)
}

pub fn each_location<E>(file: Path?, visit: fn(Location) fails E | BadLine | io.Error) {
  each_parsed(file, parse_location_line, visit)
}

fn each_parsed<T: Plain, E>(
  file: Path?,
  parse: fn([u8]) -> T? fails Mistake,
  visit: fn(T) fails E | BadLine | io.Error,
) {
  var number = 0
  io.reader_or_stdin(file).each_line(max_line_bytes, line => {
    number += 1
    parsed = parse(line) catch mistake { fail BadLine { number, mistake } }
    if parsed is some(value) { visit(value) }
  }) catch io.Error(failure) {
    if failure.line_number > 0 {
      fail BadLine { number: failure.line_number, mistake: :too_long }
    }

    fail failure
  }
}

// Reads "x y height" or "x,y,height". Returns none for a blank line, or one that starts with #.
pub fn parse_line(line: [u8]) -> Point? {
  fields = try split_fields(line)
  [x, y, height] = fields else fail Mistake.field_count
  Point { at: parse_location(x, y), height: parse_height(height) }
}

// Reads a line of a list or an outline. It's like a survey's, but may leave out the height.
pub fn parse_location_line(line: [u8]) -> Location? {
  match try split_fields(line) {
    [x, y] => parse_location(x, y)
    [x, y, height] => {
      at = parse_location(x, y)
      _ = parse_height(height)
      at
    }
    else => fail Mistake.location_fields
  }
}

fn split_fields(line: [u8]) -> List<[u8]>? {
  text = line.trim()

  // What follows one looks like a line of its own, so it mustn't be skipped as part of a comment.
  if text.has('\r') { fail Mistake.carriage_return }
  if text.is_empty() or text.starts_with("#") { return none }

  // A line has one kind of separator, so that a decimal comma is never taken for one.
  if text.has(',') { text.split(',').map(field => field.trim()) } else { text.words().list() }
}

fn parse_location(x: [u8], y: [u8]) -> Location {
  Location { x: parse_coordinate(x), y: parse_coordinate(y) }
}

fn parse_height(field: [u8]) -> Height {
  Height.of(parse_millimetres(field)) else fail Mistake.height_range
}

fn parse_coordinate(field: [u8]) -> Coordinate {
  Coordinate.of(parse_millimetres(field)) else fail Mistake.coordinate_range
}

fn parse_millimetres(field: [u8]) -> Int {
  text = field.utf8() else fail Mistake.not_a_number
  (Metres.read(text) else fail Mistake.not_a_number).units
}

pub fn metres(millimetres: Int) -> Metres { Metres.units(millimetres) }

pub fn location_text(at: Location) -> Text { "{metres(at.x)} {metres(at.y)}" }

pub fn point_text(point: Point) -> Text { "{location_text(point.at)} {metres(point.height)}" }
