// Sunny's pivot is at (705, 315) and she faces right. Minty's is at (1005, 315), facing left.
import test_tabs { BrowserTab, css, role, wait }
import ./helpers { degrees, feet_x, mood, open_page, seating, tilt, wetness }

with test_tabs

fn point(tab: BrowserTab, x: F64, y: F64) { tab.point_at(role(:img, "The table"), x, y) }

fn grab(tab: BrowserTab, x: F64, y: F64) {
  point(tab, x, y)
  tab.pointer_down()
}

test "a head that's dragged half way stays dry, and gets wet when it's dragged into the cup" {
  tab = open_page()
  grab(tab, 705.0, 195.0)
  point(tab, 805.0, 215.0)
  wait(1s)
  expect 47.0 < tilt(tab, "sunny") < 49.0 and wetness(tab, "sunny") == "0% wet"
  expect tab.is_visible("Drag my head into the cup")
  point(tab, 850.0, 330.0)
  wait(1s)
  expect wetness(tab, "sunny") == "100% wet" and not tab.is_visible("Drag my head into the cup")
  tab.pointer_up()
  wait(2s)
  expect mood(tab, "sunny") == "Finding a rhythm"
}

test "a bird that faces left tips to the left" {
  tab = open_page()
  tab.click("Move right")
  grab(tab, 1005.0, 195.0)
  point(tab, 905.0, 215.0)
  wait(1s)
  expect 47.0 < tilt(tab, "sunny") < 49.0
}

test "a click on a head flicks it" {
  tab = open_page()
  grab(tab, 720.0, 195.0)
  tab.pointer_up()
  wait(400ms)
  expect tilt(tab, "sunny") > 20.0
}

test "a right click on a head does nothing" {
  tab = open_page()
  tab.right_click(css(".stage .sunny .grip-head"))
  wait(400ms)
  expect tilt(tab, "sunny") < 5.0 and mood(tab, "sunny") == "Dry, and needs a dunk"
}

test "a belly is warmed for as long as it's held" {
  tab = open_page()
  grab(tab, 700.0, 375.0)
  wait(1s)
  expect degrees(tab, "sunny")[0] > 23.0 and tab.count(css(".stage .finger")) == 1
  tab.pointer_up()
  expect mood(tab, "sunny") == "Dry, and needs a dunk" and tab.count(css(".stage .finger")) == 0
}

test "dragging the pivot slides it, as far as the last notch" {
  tab = open_page()
  grab(tab, 705.0, 315.0)
  point(tab, 705.0, 290.0)
  expect tab.value("Pivot") == "2"
  point(tab, 705.0, 530.0)
  expect tab.value("Pivot") == "-5"
}

test "dragging the legs steps a bird back, or takes it to another seat" {
  tab = open_page()
  grab(tab, 715.0, 480.0)
  point(tab, 660.0, 480.0)
  expect feet_x(tab, "sunny") == 655.0
  point(tab, 1590.0, 480.0)
  tab.pointer_up()
  point(tab, 715.0, 480.0)
  expect feet_x(tab, "sunny") == 1575.0 and seating(tab)[2] == "Set out Violet"
}

test "two fingers work two birds at once, and an interrupted touch lets go of both" {
  tab = open_page()
  table = role(:img, "The table")
  tab.click("Set out Violet in seat 6")
  tab.finger_down(table, 700.0, 375.0, finger: 1)
  tab.finger_down(table, 1565.0, 195.0, finger: 2)
  wait(500ms)
  expect mood(tab, "sunny") == "Warmed by a finger" and mood(tab, "violet") == "In your hand"
  tab.cancel_touch()
  wait(400ms)
  expect mood(tab, "sunny") == "Dry, and needs a dunk" and mood(tab, "violet") == mood(tab, "sunny")
  expect tilt(tab, "violet") < 10.0
}

test "every grip ends when the window loses the focus, and the late release does nothing" {
  tab = open_page()
  table = role(:img, "The table")
  tab.click("Set out Violet in seat 6")
  tab.finger_down(table, 700.0, 375.0, finger: 1)
  grab(tab, 1565.0, 195.0)
  wait(500ms)
  expect mood(tab, "sunny") == "Warmed by a finger" and mood(tab, "violet") == "In your hand"
  expect tab.count(css(".gripping")) == 1

  // Going to another tab blurs the window, and sends nothing for the pointers.
  tab.hide()
  tab.show()
  expect tab.count(css(".gripping")) == 0 and tab.count(css(".stage .finger")) == 0
  expect mood(tab, "sunny") == "Dry, and needs a dunk" and mood(tab, "violet") == mood(tab, "sunny")
  tab.pointer_up()
  wait(400ms)
  expect tilt(tab, "violet") < 10.0

  // The page goes on listening after the first time.
  grab(tab, 700.0, 375.0)
  expect mood(tab, "sunny") == "Warmed by a finger"
  tab.hide()
  tab.show()
  expect mood(tab, "sunny") == "Dry, and needs a dunk"
}

test "a second finger on a belly that's held doesn't take the first one's warmth with it" {
  tab = open_page()
  table = role(:img, "The table")
  tab.finger_down(table, 700.0, 375.0, finger: 1)
  tab.finger_down(table, 690.0, 385.0, finger: 2)
  tab.finger_up(finger: 2)
  expect mood(tab, "sunny") == "Warmed by a finger"
  tab.finger_up(finger: 1)
  expect mood(tab, "sunny") == "Dry, and needs a dunk"
}

test "a head that's covered in the middle of a drag can't be pushed into the cup" {
  tab = open_page()
  grab(tab, 705.0, 195.0)
  point(tab, 765.0, 200.0)
  tab.press("j")
  point(tab, 850.0, 330.0)
  wait(2s)
  expect mood(tab, "sunny") == "Under the jar" and wetness(tab, "sunny") == "0% wet"
  expect tilt(tab, "sunny") < 10.0
}

test "a bird that's put away in the middle of a drag stays away" {
  tab = open_page()
  grab(tab, 715.0, 480.0)
  tab.press_in("Put away", "enter")
  point(tab, 1590.0, 480.0)
  tab.pointer_up()
  expect tab.count(css(".stage .sunny")) == 0
}

test "a click switches the fan, and a drag slides it as far as the end of its rail" {
  tab = open_page()
  grab(tab, 855.0, 56.0)
  tab.pointer_up()
  expect tab.count(css(".fan.on")) == 1
  grab(tab, 875.0, 56.0)
  point(tab, 5.0, 56.0)
  tab.pointer_up()
  expect tab.attribute(css(".fan.on"), "transform") == "translate(50 56)"
}

// A fired event has no button down, so this is how a release that went missing shows itself.
test "a finger comes off a belly when the mouse is seen moving with no button down" {
  tab = open_page()
  grab(tab, 700.0, 375.0)
  expect mood(tab, "sunny") == "Warmed by a finger"
  tab.fire_event(role(:img, "The table"), "pointermove")
  expect mood(tab, "sunny") == "Dry, and needs a dunk"
}

test "any sign of a missing release ends any grip, and nothing follows the mouse afterward" {
  set_time_limit(120s)
  (x, y) = each((715.0, 195.0), (700.0, 375.0), (705.0, 315.0), (715.0, 480.0), (855.0, 56.0))
  tab = open_page()
  grab(tab, x, y)
  expect tab.count(css(".gripping")) == 1
  tab.fire_event(role(:img, "The table"), each("pointerdown", "pointermove"))
  expect tab.count(css(".gripping")) == 0
  point(tab, 1000.0, 400.0)
  wait(400ms)
  expect mood(tab, "sunny") == "Dry, and needs a dunk" and tilt(tab, "sunny") < 5.0
  expect feet_x(tab, "sunny") == 705.0 and tab.value("Pivot") == "0"
  expect tab.attribute(css(".fan:not(.on)"), "transform") == "translate(855 56)"
}

test "a finger keeps its grip as it drags, though it has no buttons" {
  tab = open_page()
  table = role(:img, "The table")
  tab.finger_down(table, 705.0, 195.0)
  tab.finger_move(table, 805.0, 215.0)
  wait(1s)
  expect 47.0 < tilt(tab, "sunny") < 49.0
}

// A drag, and the keys that do the same from a control.
data Ways { from: (F64, F64), to: (F64, F64), control: Text, key: Text, presses: Int = 1 }

// A new kind of handle doesn't compile until it has a row here.
table ways_to_work(handle: Handle) -> Ways {
  :bird(_, :head)  => Ways { from: (705.0, 195.0), to: (807.0, 215.0), control: "Sunny", key: ".", presses: 9 }
  :bird(_, :belly) => Ways { from: (700.0, 375.0), to: (700.0, 380.0), control: "Sunny", key: "w" }
  :bird(_, :pivot) => Ways { from: (705.0, 315.0), to: (705.0, 303.0), control: "Pivot", key: "right" }
  :bird(_, :legs)  => Ways { from: (715.0, 480.0), to: (660.0, 480.0), control: "Stand back", key: "enter" }
  :fan             => Ways { from: (855.0, 56.0), to: (875.0, 56.0), control: "Fan position", key: "right", presses: 4 }
}

fn state_of(tab: BrowserTab) -> (Text, F64, F64, Text, Text?) {
  fan = tab.attribute(css(".fan"), "transform")
  (mood(tab, "sunny"), tilt(tab, "sunny").floor(), feet_x(tab, "sunny"), tab.value("Pivot"), fan)
}

test "whatever a drag does, the keyboard can do too" {
  set_time_limit(120s)
  ways = ways_to_work(each(Part.all.map(part => Handle.bird(:sunny, part)) + [Handle.fan]))
  tab = open_page()
  untouched = state_of(tab)
  grab(tab, ways.from.0, ways.from.1)
  point(tab, ways.to.0, ways.to.1)
  wait(1s)
  dragged = state_of(tab)
  tab.pointer_up()
  tab.reload()
  for _ in 0..ways.presses { tab.press_in(ways.control, ways.key) }
  wait(1s)
  expect state_of(tab) == dragged and dragged != untouched
}

test "the towel ends a grip on its bird, so the rest of that press doesn't stop it" {
  set_time_limit(120s)
  (x, y, drag) = each((715.0, 195.0, 0.0), (715.0, 195.0, 100.0), (700.0, 375.0, 0.0))
  tab = open_page()
  grab(tab, x, y)
  tab.press("t")
  expect tab.count(css(".gripping")) == 0
  point(tab, x + drag, y)
  tab.pointer_up()
  expect mood(tab, "sunny") == "Being toweled"

  // A new press does.
  grab(tab, x, y)
  expect tab.count(css(".towel")) == 0 and tab.count(css(".stage .finger")) == 1
}

test "the towel leaves a finger that's on another bird, and a drag of its own bird's pivot" {
  tab = open_page()
  tab.finger_down(role(:img, "The table"), 1010.0, 375.0)
  grab(tab, 705.0, 315.0)
  tab.press("t")
  point(tab, 705.0, 290.0)
  expect mood(tab, "sunny") == "Being toweled" and tab.value("Pivot") == "2"
  expect mood(tab, "minty") == "Warmed by a finger"
  tab.finger_up()
  expect mood(tab, "minty") != "Warmed by a finger"
}
