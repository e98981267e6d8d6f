// Turns a cross section into rows for a surveyor, each with its distance along the line.
import io
import ./geometry { Location, Point, square, squared_distance }
import ./interpolate { between }
import ./mesh { Mesh }
import ./page { Damaged }
import ./section { Line }
import ./surface { height_at }

const max_distance = 3 * geometry.max_coordinate

pub type Distance = Int where 0 <= it <= max_distance
pub type Step = Int where it >= 1

pub data Row { distance: Distance, point: Point }

// Calls `emit` with each row of the section. Returns false if all of the line is outside the
// surface.
pub fn each_row<E>(
  edit mesh: Mesh,
  line: Line,
  step: Step?,
  emit: fn(Row) fails E | Damaged | io.Error,
) -> Bool {
  var profile = Profile.new(line, step)
  section.each_break(edit mesh, line, (edit surface, point) => {
    profile.add(point, row => emit(if step is none { row } else { measured(edit surface, row) }))
  })

  profile.latest is not none
}

// A step's height is looked up, since the surface can rise by metres within the millimetre that the
// breaks are rounded to. The estimate stays only where rounding put the step just off the surface.
fn measured(edit mesh: Mesh, estimate: Row) -> Row {
  at = estimate.point.at
  height = height_at(edit mesh, at) else return estimate
  Row { ..estimate, point: Point { at, height } }
}

// The distance to the nearest millimetre.
fn distance(a: Location, b: Location) -> Distance {
  claim result == 0 or (2 * result - 1) * (2 * result - 1) < 4 * square(a, b)
  claim 4 * square(a, b) < (2 * result + 1) * (2 * result + 1)

  squared = squared_distance(a, b)
  var low: Distance = 0, high: Distance = max_distance
  while low < high {
    // A root rounds to the least n for which n * (n + 1) is at least the square.
    invariant low <= high
      and squared <= high * (high + 1)
      and (low == 0 or (low - 1) * low < squared)

    middle = (low + high) / 2
    if squared <= i128(middle) * (middle + 1) { high = middle } else { low = middle + 1 }
  }

  low
}

// With no step, each break of the section is a row. With one, the rows are at its multiples, and
// their heights are estimates, from the straight lines between the breaks.
type Profile { line: Line, step: Step?, latest: Row? = none }

fn Profile.new(line: Line, step: Step?) -> Profile { Profile { line, step } }

// Takes the section's next break, and passes on the rows up to it.
fn Profile.add<E>(edit self, point: Point, emit: fn(Row) fails E) {
  row = Row { distance: distance(@line.from, point.at), point }
  previous = replace(edit @latest, row)
  step = @step else {
    emit(row)
    return
  }

  if previous is some(start) {
    length = distance(@line.from, @line.to)
    for index in start.distance / step + 1..=row.distance / step {
      emit(station(@line, length, index * step, start, row))
    }
  } else if row.distance % step == 0 {
    emit(row)
  }
}

// The row at a distance that's after `start`, and no further than `end`.
fn station(line: Line, length: Distance, at: Distance, start: Row, end: Row) -> Row {
  if at == end.distance { return end }

  location = Location {
    x: between(line.from.x, at, line.to.x, length - at),
    y: between(line.from.y, at, line.to.y, length - at),
  }

  height = between(start.point.height, at - start.distance, end.point.height, end.distance - at)
  Row { distance: at, point: Point { at: location, height } }
}
