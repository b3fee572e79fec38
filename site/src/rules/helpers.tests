import ./flock { Flock, Name }
import ./ticks

pub fn run(edit flock: Flock, seconds: Int) {
  for _ in 0..seconds * ticks.per_second { flock.tick() }
}

// A table with each bird dry and close to its cup, in the order of their names.
pub fn full_table() -> Flock {
  var flock = Flock()
  for seat, name in Name.all { flock.touch(name, :place(seat, :close)) }
  flock
}
