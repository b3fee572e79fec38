// The shape of a flamingo, and where each part of it is as it tilts. The rules and the drawing both
// take their measurements from here. It's all in whole numbers, so that claims about it can be
// proved.

pub const furthest_back = -35
pub const furthest_forward = 80

// How far a bird leans from upright, toward its cup.
pub type Degrees = Int where furthest_back <= it <= furthest_forward

// The notch that the pivot is in. A higher one is nearer to the head.
pub type Pivot = Int where -5 <= it <= 5

pub const notch_length = 2

// A place on an upright bird, measured from the pivot's middle notch.
pub data Point { ahead: Int, up: Int }

pub const beak_tip = Point { ahead: 52, up: 100 }
pub const head_center = Point { ahead: 10, up: 122 }
pub const belly_center = Point { ahead: 0, up: -58 }

// The neck goes on down into the belly, and curls a little toward the tail.
pub const neck_end = Point { ahead: -8, up: -84 }

pub const head_radius = 18
pub const belly_radius = 35

// A tilted bird is measured in thousandths of those lengths.
pub const fine = 1000

const sines: List<Int> = List.filled_by(126, i => fine_sine(i + furthest_back))

fn fine_sine(degrees: Int) -> Int {
  (F64(degrees).to_radians().sin() * F64(fine)).round().to_int_clamped(-fine, fine)
}

fn sine(degrees: Degrees) -> Int { sines[degrees - furthest_back] }
fn cosine(degrees: Degrees) -> Int { sines[90 - degrees.abs() - furthest_back] }

pub data Pose { degrees: Degrees, pivot: Pivot }

// Real trigonometry, in millionths, for each tilt from the furthest back. Only claims read these,
// and they share nothing with `sines`, so that a slip there can't be in both.
const true_sines: List<Int> = List.filled_by(116, i => millionths(F64(i - 35).to_radians().sin()))
const true_cosines: List<Int> = List.filled_by(116, i => millionths(F64(i - 35).to_radians().cos()))

fn millionths(x: F64) -> Int { (x * 1e6).round().to_int_clamped() }

// Whether `place` is within a tenth of a length of where a part really turns to about the pivot.
spec fn is_true_place(place: Point, part: Point, pose: Pose) -> Bool {
  (sin, cos) = (true_sines[pose.degrees + 35], true_cosines[pose.degrees + 35])
  above_pivot = part.up - 2 * pose.pivot
  (1000 * place.ahead - (part.ahead * cos + above_pivot * sin)).abs() <= 100_000
    and (1000 * place.up - (above_pivot * cos - part.ahead * sin)).abs() <= 100_000
}

// Returns where a part of the bird is, in thousandths, measured from the top of its legs.
pub fn Pose.locate(self, part: Point) -> Point {
  claim if [beak_tip, neck_end, belly_center].has(part) { is_true_place(result, part, self) }

  up = part.up - @pivot * notch_length
  Point {
    ahead: part.ahead * cosine(@degrees) + up * sine(@degrees),
    up: up * cosine(@degrees) - part.ahead * sine(@degrees),
  }
}
