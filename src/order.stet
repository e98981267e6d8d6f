// The order in which a survey's points are inserted, and in which points are removed.
//
// Points go in along a Hilbert curve, so that each walk is short and stays in cached pages. But in
// a purely spatial order, one point can cause as many flips as there are points, as when a second
// transect is laid beside a first. So they go in rounds, each of which is a random sample that's
// eight times as dense as the one before. Removing points in the opposite order undoes those
// flips, so it's as cheap.
import splitmix
import ./geometry { Location, max_coordinate }

// Compare these as tuples. Two locations have the same rank only if they're the same.
pub type Rank = (Int, Int)

const last_round = 15
const half_bits = 21  // a coordinate is two halves, each of which gives one part of a Rank
const step_bits = 3
const step_mask = (1 << step_bits) - 1

pub fn rank(at: Location) -> Rank {
  (x, y) = (at.x + max_coordinate, at.y + max_coordinate)
  (coarse, orientation) = curve_position(x >> half_bits, y >> half_bits, 0)
  (fine, _) = curve_position(x, y, orientation)
  ((round(x, y) << (2 * half_bits)) | coarse, fine)
}

pub type Direction = inserting | removing

pub fn Direction.rank(self, at: Location) -> Rank {
  (first, second) = rank(at)
  match self {
    :inserting => (first, second)
    :removing => (-first, -second)
  }
}

// This depends only on the location, so repeats of one stay together, in the order they came.
fn round(x: Int, y: Int) -> Int {
  hash = splitmix.mix(splitmix.mix(u64(x) +% splitmix.increment) +% u64(y))
  last_round - min(hash.trailing_zeros() / 3, last_round)
}

// Bit 0 says that the curve's square is mirrored in its diagonal, and bit 1 that it's upside down.
type Orientation = Int where 0 <= it < 4

// How far along the curve a cell is, going by the low `half_bits` of x and y, and which way the
// curve lies within that cell.
fn curve_position(x: Int, y: Int, start: Orientation) -> (Int, Orientation) {
  var position = 0, orientation = start
  for step in reverse 0..half_bits / step_bits {
    (column, row) = ((x >> (step * step_bits)) & step_mask, (y >> (step * step_bits)) & step_mask)
    entry = Int(steps[(((orientation << step_bits) | column) << step_bits) | row])
    position = (position << (2 * step_bits)) | (entry >> 2)
    orientation = entry & 3
  }

  (position, orientation)
}

// For each orientation, column and row of an 8 by 8 square: the position, and the next orientation.
const steps: List<u8> = List.filled_by(4 << (2 * step_bits), index => step_entry(index))

fn step_entry(index: Int) -> u8 {
  var position = 0, orientation = index >> (2 * step_bits)
  for bit in reverse 0..step_bits {
    var right = ((index >> (step_bits + bit)) & 1) ^ (orientation >> 1)
    var up = ((index >> bit) & 1) ^ (orientation >> 1)
    if (orientation & 1) == 1 { swap(edit right, edit up) }
    position = (position << 2) | ((3 * right) ^ up)
    if up == 0 { orientation ^= 1 | (right << 1) }
  }

  u8((position << 2) | orientation)
}
