// The temperatures of a bird's two bulbs, in degrees Celsius.
import ./ticks

pub const room = 22.0
const fingertip = 33.0

// Each unit of water that evaporates takes this much off the head's temperature.
const chill_per_unit = 0.045

// Each of these is the share of a difference in temperature that's made up in a second.
const pull_of_room = 0.11
const pull_of_finger = 0.17
const pull_of_mixing = 5.0
const pull_of_towel = 3.0

pub data Warmth { head: F64 = room, belly: F64 = room }

// How much colder the head is. This is what lifts the liquid.
pub fn Warmth.gap(self) -> F64 { @belly - @head }

// How readily water leaves the head, from 0 to 1. This falls away over the last five degrees above
// freezing, so evaporation never takes a head that far.
pub fn Warmth.volatility(self) -> F64 { min(@head / 5.0, 1.0) }

// `evaporation` is in units of water a second.
pub fn Warmth.exchange(edit self, evaporation: F64, is_warmed: Bool) {
  @head += ((room - @head) * pull_of_room - evaporation * chill_per_unit) * ticks.length
  @belly += (room - @belly) * pull_of_room * ticks.length
  if is_warmed {
    @belly += (fingertip - @belly) * pull_of_finger * ticks.length
  }
}

// Vapor rushes up an uncovered neck, and evens out the two bulbs. The belly is full of liquid, so
// it changes less than the head does.
pub fn Warmth.mix(edit self) {
  shared = @gap() * pull_of_mixing * ticks.length
  @head += shared * 0.8
  @belly -= shared * 0.2
}

// The towel brings both bulbs to the room's temperature.
pub fn Warmth.settle(edit self) {
  @head += (room - @head) * pull_of_towel * ticks.length
  @belly += (room - @belly) * pull_of_towel * ticks.length
}

// The coldest that steady evaporation can make a head, as degrees below the room.
pub fn deepest_chill(evaporation: F64) -> F64 { evaporation * chill_per_unit / pull_of_room }
