// The water in the cups, and the felt on a bird's head, which soaks it up through the beak.
import ./shape { Point, Pose, fine }

pub const cup_capacity = 48_000
pub const felt_capacity = 1000

// A cup's bowl stands on a stem. Its heights are measured from the top of a bird's legs.
pub const bowl_radius = 68
pub const bowl_rim = -8
pub const bowl_floor = -60
const full_depth = 48

// The most that the felt soaks up in one tick.
const gulp = 12

pub type Percent = Int where 0 <= it <= 100
pub type Water = Int where 0 <= it <= cup_capacity
pub data Cup { water: Water = cup_capacity }

pub fn Cup.filled_to(percent: Percent) -> Cup { Cup { water: percent * cup_capacity / 100 } }
pub fn Cup.percent(self) -> Percent { (@water * 100 + cup_capacity / 2) / cup_capacity }

// The height of the water, in thousandths.
pub fn Cup.surface(self) -> Int {
  claim result == @water - 60_000

  bowl_floor * fine + @water * full_depth * fine / cup_capacity
}

// How far a bird's feet are from the middle of its cup.
pub table Stance | distance: Int {
  close          | 150
  back           | 200
}

// What the brief means by reaching the water. The claims hold the code to this, so it has numbers
// of its own, in thousandths. Each unit of water is a thousandth deep.
pub spec fn is_tip_in_water(cup: Cup, pose: Pose, stance: Stance) -> Bool {
  tip = pose.locate(Point { ahead: 52, up: 100 })
  middle = if stance == :close { 150_000 } else { 200_000 }
  middle - 68_000 < tip.ahead < middle + 68_000 and -60_000 < tip.up < cup.water - 60_000
}

// Whether the tip of the beak is both inside the bowl and under the surface.
pub fn Cup.is_reached(self, pose: Pose, stance: Stance) -> Bool {
  claim result == is_tip_in_water(self, pose, stance)

  // Nothing is drunk from across the table, without a deep bow, or from a cup that's run low.
  claim if stance == :back or pose.degrees < 60 or @water < cup_capacity / 2 { not result }

  // A full bow always reaches a full cup.
  claim if stance == :close and pose.degrees == shape.furthest_forward and @water == cup_capacity {
    result
  }

  tip = pose.locate(shape.beak_tip)
  is_over_bowl = (tip.ahead - stance.distance * fine).abs() < bowl_radius * fine
  is_over_bowl and bowl_floor * fine < tip.up < @surface()
}

// Other files can't write `water`, so `Felt.soak` is the only way that a beak gets wet.
pub type Felt { pub readonly water: Int }
  claim 0 <= @water <= felt_capacity

pub fn Felt.new() -> Felt {
  claim result.water == 0

  Felt { water: 0 }
}

// This rounds up, so that only dry felt reads as 0.
pub fn Felt.percent(self) -> Int {
  claim (result == 0) == (@water == 0) and 0 <= result <= 100

  (@water * 100).ceil_div(felt_capacity)
}

pub fn Felt.soak(edit self, edit cup: Cup, pose: Pose, stance: Stance) {
  claim (@water > old @water) == ((old cup).is_reached(pose, stance) and old @water < felt_capacity)
  claim @water >= old @water and @water + cup.water == old @water + old cup.water

  if not cup.is_reached(pose, stance) { return }
  taken = min(gulp, felt_capacity - @water)
  cup.water -= taken
  @water += taken
}

pub fn Felt.dry(edit self, units: Size) {
  claim @water == max(old @water - units, 0)

  @water -= min(units, @water)
}
