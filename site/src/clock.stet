// How fast time passes on the table.
import ./rules/ticks

// A hidden tab gets no frames, so a long gap counts as a short one.
const longest_frame_ms = 100.0

pub table Speed | label: Str | factor: F64 {
  slow          | "¼×"       | 0.25
  normal        | "1×"       | 1.0
  fast          | "4×"       | 4.0
}

pub var speed = Speed.normal
pub var is_paused = false

// The part of a tick that the last frame left over.
var ticks_due = 0.0

pub fn set_speed(new_speed: Speed) {
  @speed = new_speed
  resume()
}

pub fn toggle_pause() { @is_paused = not @is_paused }
pub fn resume() { @is_paused = false }

// All that the clock knows, to keep while its table waits.
pub type Setting { speed: Speed, is_paused: Bool, ticks_due: F64 }

pub fn setting() -> Setting {
  Setting { speed: @speed, is_paused: @is_paused, ticks_due: @ticks_due }
}

pub fn restore(kept: Setting) {
  @speed = kept.speed
  @is_paused = kept.is_paused
  @ticks_due = kept.ticks_due
}

// Returns how many ticks to run for a frame that took this long.
pub fn ticks_for(frame_ms: F64) -> Int {
  due = @ticks_due + min(frame_ms, longest_frame_ms) / 1000.0 * @speed.factor / ticks.length
  @ticks_due = due - due.floor()
  due.floor().to_int_clamped()
}
