// The table that a visitor finds.
import ./flock { Flock, Name }
import ./history { History }
import ./ticks

// This bird is left dry, for the visitor to start.
pub const newcomer = Name.sunny

// The others are dunked at these seconds, and are played forward by the usual rules, so that each
// is at another point in its rhythm when the page opens.
const dunks: List<(Int, Name)> = [(0, :skye), (1, :mango), (3, :minty), (6, :rosa)]

pub data Opening { flock: Flock, past: History }

pub fn Opening.new() -> Opening {
  var flock = Flock(), past = History()
  for seat, name in Name.all {
    if name != :violet { flock.touch(name, :place(seat, :close)) }
  }

  flock.touch(:mango, :slide_pivot(-2))
  flock.touch(:minty, :slide_pivot(2))
  flock.touch(:skye, :slide_pivot(-3))
  for second in 0..history.seconds_kept {
    for (when, name) in dunks {
      if when == second { flock.touch(name, :dunk) }
    }

    for _ in 0..ticks.per_second {
      flock.tick()
      if history.is_due(flock) { past.record(flock) }
    }
  }

  Opening { flock, past }
}
