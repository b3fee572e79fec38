// The table that's on the page, and the clock that runs it.
import ./rules/flock { Name, Touch }
import ./rules/opening
import ./rules/ticks

// A hidden tab gets no frames, so a long gap counts as a short one.
const longest_frame_ms = 100.0

pub var flock = opening.table()
var chosen = opening.newcomer

// The bird that the tools work on. If the chosen one has been put away, it's any that's still out.
pub live selected: Name? = if @flock.member(@chosen).seat is not none {
  @chosen
} else {
  @flock.members.first_where(it => it.seat is not none)?.name
}

pub fn select(name: Name) { @chosen = name }

pub fn touch(name: Name, how: Touch) {
  select(name)
  @flock.touch(name, how)
}

task run_clock {
  var last_frame = await Window.next_frame()
  var ticks_due = 0.0
  loop {
    now = await Window.next_frame()
    ticks_due += min(now - last_frame, longest_frame_ms) / 1000.0 / ticks.length
    last_frame = now
    for _ in 0..ticks_due.floor().to_int_clamped() { @flock.tick() }
    ticks_due -= ticks_due.floor()
  }
}
