// The table that's on the page, and the clock that runs it.
import ./rules/flock { Fan, FanSpot, Name, Touch }
import ./rules/opening
import ./rules/seats
import ./rules/ticks

// A hidden tab gets no frames, so a long gap counts as a short one.
const longest_frame_ms = 100.0

pub var flock = opening.table()
var chosen = opening.newcomer

// The bird that the tools work on. If the chosen one has been put away, it's any that's still out.
pub live selected: Name? = if @flock.member(@chosen).seat is not none {
  @chosen
} else {
  @flock.members.first_where(it => it.seat is not none)?.name
}

pub fn select(name: Name) { @chosen = name }

pub fn touch(name: Name, how: Touch) {
  select(name)
  @flock.touch(name, how)
}

pub fn toggle_jar(name: Name) {
  if @flock.is_covered(name) { @flock.lift_jar() } else { touch(name, :cover) }
}

// Brings the fan over a bird, or turns it off if it's already blowing there.
pub fn toggle_fan_over(name: Name) {
  member = @flock.member(name)
  seat = member.seat else return
  @flock.fan = Fan {
    x: seats.feet_x(seat, member.bird.stance),
    is_on: not @flock.fan.is_aimed_at(member),
  }
}

pub fn toggle_fan() { @flock.fan.is_on = not @flock.fan.is_on }
pub fn slide_fan(x: FanSpot) { @flock.fan.x = x }

task run_clock {
  var last_frame = await Window.next_frame()
  var ticks_due = 0.0
  loop {
    now = await Window.next_frame()
    ticks_due += min(now - last_frame, longest_frame_ms) / 1000.0 / ticks.length
    last_frame = now
    for _ in 0..ticks_due.floor().to_int_clamped() { @flock.tick() }
    ticks_due -= ticks_due.floor()
  }
}
