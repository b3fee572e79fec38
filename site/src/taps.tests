// Telling a tap from a drag. Sunny's head is at (720, 195) in the picture, and the fan at (855,
// 56).
import test_tabs { BrowserTab, css, role, wait }
import ./helpers { Screen, open_touch_screen, tilt }

with test_tabs

fn units_per_pixel(tab: BrowserTab) -> F64 {
  1710.0 / tab.bounding_box(role(:img, "The table")).width
}

// Lands a finger on a point of the picture, slips it this many pixels, and lifts it.
fn slip(tab: BrowserTab, x: F64, y: F64, across: F64, down: F64) {
  (table, scale) = (role(:img, "The table"), units_per_pixel(tab))
  tab.finger_down(table, x, y)
  tab.finger_move(table, x + across * scale, y + down * scale)
  tab.finger_up()
}

fn is_fan_on(tab: BrowserTab) -> Bool { tab.count(css(".fan.on")) == 1 }

test "a tap that slips 8 px flicks a head or switches the fan, and a drag of 30 px slides the fan" {
  set_time_limit(120s)
  (width, height) = each((768, 954), (390, 664))
  tab = open_touch_screen(Screen { width, height })
  slip(tab, 720.0, 195.0, 8.0, 0.0)
  wait(400ms)
  expect tilt(tab, "sunny") > 20.0
  slip(tab, 855.0, 56.0, 8.0, 0.0)
  expect is_fan_on(tab) and tab.value("Fan position") == "855"
  slip(tab, 855.0, 56.0, 30.0, 0.0)
  expect is_fan_on(tab) and tab.value("Fan position") == if width == 768 { "925" } else { "900" }
}
