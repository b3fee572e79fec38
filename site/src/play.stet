// The table that's on the page, and the clock that runs it.
import ./rules/flock { Flock, Name, Touch }
import ./rules/ticks

// A hidden tab gets no frames, so a long gap counts as a short one.
const longest_frame_ms = 100.0

pub var flock = opening_table()

fn opening_table() -> Flock {
  var opening = Flock()
  for seat, name in Name.all {
    opening.touch(name, :place(seat, :close))
    opening.touch(name, :dunk)
  }

  opening
}

task run_clock {
  var last_frame = await Window.next_frame()
  var ticks_due = 0.0
  loop {
    now = await Window.next_frame()
    ticks_due += min(now - last_frame, longest_frame_ms) / 1000.0 / ticks.length
    last_frame = now
    for _ in 0..ticks_due.floor().to_int_clamped() { @flock.tick() }
    ticks_due -= ticks_due.floor()
  }
}
