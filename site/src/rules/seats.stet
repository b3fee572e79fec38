// Where things stand along the table. Each cup has a seat on either side of it.
import ./water { Stance }

pub const cup_count = 3
pub const seat_count = 2 * cup_count
pub const room_per_cup = 570
pub const table_length = cup_count * room_per_cup

pub type CupNumber = Int where 0 <= it < cup_count
pub type Seat = Int where 0 <= it < seat_count

pub table cup_name(number: CupNumber) -> Str {
  0    => "Left cup"
  1    => "Middle cup"
  else => "Right cup"
}

pub fn cup_of(seat: Seat) -> CupNumber {
  claim seat == 2 * result or seat == 2 * result + 1

  seat / 2
}

// This is 1 for a bird that faces right, and -1 for one that faces left.
pub fn facing(seat: Seat) -> Int {
  if seat % 2 == 0 { 1 } else { -1 }
}

pub fn cup_x(cup: CupNumber) -> Int { cup * room_per_cup + room_per_cup / 2 }

pub fn feet_x(seat: Seat, stance: Stance) -> Int {
  // A bird's own cup is in front of it, as far off as the rule about reaching takes it to be.
  claim result + facing(seat) * stance.distance == cup_x(seat / 2)

  cup_x(cup_of(seat)) - facing(seat) * stance.distance
}

// Returns the place to stand that's nearest to `x`.
pub fn nearest(x: Int) -> (Seat, Stance) {
  seat = (x.clamp(0, table_length - 1) * 2) / room_per_cup
  from_cup = (x.clamp(0, table_length) - cup_x(cup_of(seat))).abs()
  is_back = 2 * from_cup > Stance.close.distance + Stance.back.distance
  (seat, if is_back { :back } else { :close })
}
