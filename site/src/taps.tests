// Telling a tap from a drag.
import random
import test_tabs { BrowserTab, css, wait }
import ./helpers { Screen, draw_screen, open_touch_screen, tilt }
import ./picture {
  Point, fan_hub, grab, land_finger, lengths_per_pixel, point, slide_finger, sunny_head,
  sunny_pivot,
}

with test_tabs

// Lands a finger on a point of the picture, slips it this many pixels, and lifts it.
fn slip(tab: BrowserTab, spot: Point, across: F64, down: F64) {
  scale = lengths_per_pixel(tab)
  land_finger(tab, spot)
  slide_finger(tab, spot.plus(across * scale, down * scale))
  tab.finger_up()
}

fn is_fan_on(tab: BrowserTab) -> Bool { tab.count(css(".fan.on")) == 1 }

test "a tap that slips 8 px flicks a head or switches the fan, and a drag of 30 px slides the fan" {
  set_time_limit(120s)
  (width, height) = each((768, 954), (390, 664))
  tab = open_touch_screen(Screen { width, height })
  slip(tab, sunny_head, 8.0, 0.0)
  wait(400ms)
  expect tilt(tab, "sunny") > 20.0
  slip(tab, fan_hub, 8.0, 0.0)
  expect is_fan_on(tab) and tab.value("Fan position") == "855"
  slip(tab, fan_hub, 30.0, 0.0)
  expect is_fan_on(tab) and tab.value("Fan position") == if width == 768 { "925" } else { "900" }
}

test "on any screen and in any direction, a finger taps within 10 px, and drags beyond that" {
  set_time_limit(120s)
  var rng = random.new(each(0..4))
  tab = open_touch_screen(draw_screen(edit rng, 600))
  for (pixels, is_tap) in [(10.0 * rng.float(), true), (10.0, true), (10.5, false)] {
    angle = (360.0 * rng.float()).to_radians()
    (across, down) = (pixels * angle.cos(), pixels * angle.sin())
    slip(tab, sunny_head, across, down)
    wait(400ms)
    expect (tilt(tab, "sunny") > 20.0) == is_tap

    was_on = is_fan_on(tab)
    slip(tab, fan_hub, across, down)
    expect (is_fan_on(tab) != was_on) == is_tap
    slide = if is_tap { 0.0 } else { (across * lengths_per_pixel(tab)).round() }
    expect helpers.numbers_at(tab, ".fan", "transform")[0] == 855.0 + slide
    tab.reload()
  }
}

test "a finger that goes further and comes back has dragged" {
  set_time_limit(120s)
  tab = open_touch_screen(Screen { width: 768, height: 954 })
  land_finger(tab, fan_hub)
  for across in [12.0 * lengths_per_pixel(tab), 0.0] {
    slide_finger(tab, fan_hub.plus(across, 0.0))
  }

  tab.finger_up()
  expect not is_fan_on(tab) and tab.value("Fan position") == "855"
}

test "a move of under 10 px is a drag for the mouse, and for a finger on a pivot" {
  set_time_limit(120s)
  tab = open_touch_screen(Screen { width: 768, height: 954 })
  grab(tab, fan_hub)
  point(tab, fan_hub.plus(15.0, 0.0))
  tab.pointer_up()
  expect not is_fan_on(tab) and tab.value("Fan position") == "870"
  slip(tab, sunny_pivot, 0.0, -6.0)
  expect tab.value("Pivot") == "1"
}
