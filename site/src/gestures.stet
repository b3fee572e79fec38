// Handling the birds in the picture. Each pointer has its own grip, so two fingers can warm two
// birds.
import browser
import ./play
import ./rules/carries { Placing }
import ./rules/flock { Flock, Name, fan_margin }
import ./rules/seats
import ./scene/frame

// A press that wanders no further than this, in the picture's own lengths, isn't a drag.
const slack_in_lengths = 8.0

// A finger slips as far on a small picture as on a large one, so its taps go by pixels.
const finger_slack_in_pixels = 10.0

const lengths_per_notch = 12.0

pub type Part = head | belly | pivot | legs
pub type Handle = bird(Name, Part) | fan

// A point in the picture.
data Spot { x: F64, y: F64 }

// A drag is measured from where its press began, and from how the table was then.
data Grip {
  handle: Handle,
  start: Spot,
  start_in_pixels: (F64, F64),
  start_flock: Flock,
  has_moved: Bool = false,
}

var grips = Map<Int, Grip>()

// A handle hears a press first, but only the picture as a whole knows where it is.
var pressed_handle: Handle? = none

pub live is_gripping = not @grips.is_empty()

pub fn is_locked(handle: Handle) -> Bool {
  if handle is :bird(_, :head | :belly) { play.is_in_puzzle } else { not play.can_arrange }
}

pub fn aim_at(handle: Handle) { @pressed_handle = handle }

fn spot_of(event: PointerEvent) -> Spot {
  scale = F64(frame.width) / event.width
  Spot { x: event.x * scale, y: event.y * scale }
}

pub fn press(event: PointerEvent) {
  // If this pointer's last release was never reported, its old grip ends here.
  cancel(event)
  handle = @pressed_handle.take() else return
  if event.button != 0 or @grips.any((_, grip) => grip.handle == handle) { return }
  if is_locked(handle) {
    if handle is :bird(name, _) { play.select(name) }
    return
  }

  @grips[event.id] = Grip {
    handle,
    start: spot_of(event),
    start_in_pixels: (event.client_x, event.client_y),
    start_flock: play.flock,
  }

  match handle {
    :bird(name, :head) => play.hold_head(name, play.flock.member(name).bird.swing.tilt)
    :bird(name, :belly) => play.touch(name, :warm(true))
    :bird(name, _) => play.select(name)
    :fan => {}
  }
}

fn has_no_button_down(event: PointerEvent) -> Bool {
  browser.event_of(event.handle)?.as<MouseEvent>()?.buttons == 0
}

pub fn move(event: PointerEvent) {
  // This pointer's release was never reported.
  if @grips.has(event.id) and has_no_button_down(event) { cancel(event) }
  follow(event)
}

fn follow(event: PointerEvent) {
  if edit @grips.get(event.id) is some(grip) and grip.is_past_slack(event) { grip.has_moved = true }
  if @grips.get(event.id) is some(grip) and grip.has_moved { drag(grip, spot_of(event)) }
}

fn Grip.is_past_slack(self, event: PointerEvent) -> Bool {
  if event.touch and @handle is :bird(_, :head) | :fan {
    // The browser's numbers are inexact, so a slip of just the slack can come out a hair over.
    (x, y) = @start_in_pixels
    return (event.client_x - x).hypot(event.client_y - y).round_to(2) > finger_slack_in_pixels
  }

  spot = spot_of(event)
  (spot.x - @start.x).hypot(spot.y - @start.y) > slack_in_lengths
}

fn drag(grip: Grip, spot: Spot) {
  match grip.handle {
    :bird(name, part) => drag_bird(name, part, grip, spot)
    :fan => {
      x = grip.dragged_x(grip.start_flock.fan.x, spot)
      play.slide_fan(x.clamp(fan_margin, frame.width - fan_margin))
    }
  }
}

fn Grip.dragged_x(self, start_x: Int, spot: Spot) -> Int {
  (F64(start_x) + spot.x - @start.x).round().to_int_clamped()
}

fn drag_bird(name: Name, part: Part, grip: Grip, spot: Spot) {
  // A key or another finger may have put the bird away.
  seat = play.flock.member(name).seat else return
  at_start = grip.start_flock.member(name)
  match part {
    :head => {
      turn = bearing(name, seat, spot) - bearing(name, seat, grip.start)
      play.hold_head(name, at_start.bird.swing.tilt + turn)
    }
    :pivot => {
      notch = F64(at_start.bird.pivot) + (grip.start.y - spot.y) / lengths_per_notch
      play.touch(name, :slide_pivot(notch.round().to_int_clamped(-5, 5)))
    }
    :legs => {
      feet_x = seats.feet_x(at_start.seat else 0, at_start.bird.stance)
      (new_seat, stance) = seats.nearest(grip.dragged_x(feet_x, spot))
      play.carry(Placing { name, seat: new_seat, stance })
    }
    :belly => {}
  }
}

// The angle of a spot about a bird's pivot, in degrees from straight up toward its cup.
fn bearing(name: Name, seat: seats.Seat, spot: Spot) -> F64 {
  feet_x = seats.feet_x(seat, play.flock.member(name).bird.stance)
  ahead = (spot.x - F64(feet_x)) * F64(seats.facing(seat))
  ahead.atan2(F64(frame.pivot_y) - spot.y).to_degrees()
}

pub fn lift(event: PointerEvent) {
  // A quick hand can let go beyond the last move that was reported.
  if @grips.get(event.id)?.handle is some(:bird(_, :legs)) { follow(event) }
  grip = @grips.swap_remove(event.id) else return
  release(grip.handle)
  if grip.has_moved { return }
  match grip.handle {
    :bird(name, :head) => play.touch(name, :flick)
    :fan => play.toggle_fan()
    else => {}
  }
}

pub fn cancel(event: PointerEvent) {
  if @grips.swap_remove(event.id) is some(grip) { release(grip.handle) }
}

fn release(handle: Handle) {
  match handle {
    :bird(name, :head) => play.touch(name, :let_go)
    :bird(name, :belly) => play.touch(name, :warm(false))
    :bird(name, :legs) => play.drop(name)
    else => {}
  }
}

// Forgets any grip on a bird's head or belly, once the towel has taken her out of that hand.
pub fn forget_holds_on(name: Name) {
  @grips.retain(
    (_, grip) => grip.handle != :bird(name, :head) and grip.handle != :bird(name, :belly)
  )
}

pub fn release_all() {
  for _, grip in replace(edit @grips, Map<Int, Grip>()) { release(grip.handle) }
}

// A button that's let go while another window has the focus may never be reported.
task release_on_blur {
  loop {
    await Window.wait_for(["blur"])
    release_all()
  }
}
