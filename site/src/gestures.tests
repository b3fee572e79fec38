// Handling the birds and the fan in the picture.
import test_tabs { BrowserTab, css, wait }
import ./helpers { degrees, feet_x, mood, open_page, seating, tilt, wetness }
import ./picture {
  Point, fan_hub, grab, land_finger, middle_cup, picture, point, slide_finger, sunny_belly,
  sunny_head, sunny_legs, sunny_pivot,
}

with test_tabs

// The next seat to Sunny's right faces left, and so does the last one, which starts empty.
const next_seat_head = Point { x: 1005.0, y: 195.0 }
const next_seat_belly = Point { x: 1010.0, y: 375.0 }
const last_seat_head = Point { x: 1565.0, y: 195.0 }
const last_seat_legs = Point { x: 1590.0, y: 480.0 }

test "a head that's dragged half way stays dry, and gets wet when it's dragged into the cup" {
  tab = open_page()
  grab(tab, sunny_head)
  point(tab, sunny_head.plus(100.0, 20.0))
  wait(1s)
  expect 47.0 < tilt(tab, "sunny") < 49.0 and wetness(tab, "sunny") == "0% wet"
  expect tab.is_visible("Drag my head into the cup")
  point(tab, middle_cup)
  wait(1s)
  expect wetness(tab, "sunny") == "100% wet" and not tab.is_visible("Drag my head into the cup")
  tab.pointer_up()
  wait(2s)
  expect mood(tab, "sunny") == "Finding a rhythm"
}

test "a bird that faces left tips to the left" {
  tab = open_page()
  tab.click("Move right")
  grab(tab, next_seat_head)
  point(tab, next_seat_head.plus(-100.0, 20.0))
  wait(1s)
  expect 47.0 < tilt(tab, "sunny") < 49.0
}

test "a click on a head flicks it" {
  tab = open_page()
  grab(tab, sunny_head)
  tab.pointer_up()
  wait(400ms)
  expect tilt(tab, "sunny") > 20.0
}

test "a right click on a head does nothing" {
  tab = open_page()
  tab.right_click(css(".stage .sunny .grip-head"))
  wait(400ms)
  expect tilt(tab, "sunny") < 5.0 and mood(tab, "sunny") == "Dry, and needs a dunk"
}

test "a belly is warmed for as long as it's held" {
  tab = open_page()
  grab(tab, sunny_belly)
  wait(1s)
  expect degrees(tab, "sunny")[0] > 23.0 and tab.count(css(".stage .finger")) == 1
  tab.pointer_up()
  expect mood(tab, "sunny") == "Dry, and needs a dunk" and tab.count(css(".stage .finger")) == 0
}

test "dragging the pivot slides it, as far as the last notch" {
  tab = open_page()
  grab(tab, sunny_pivot)
  point(tab, sunny_pivot.plus(0.0, -25.0))
  expect tab.value("Pivot") == "2"
  point(tab, sunny_pivot.plus(0.0, 215.0))
  expect tab.value("Pivot") == "-5"
}

test "dragging the legs steps a bird back, or takes it to another seat" {
  tab = open_page()
  grab(tab, sunny_legs)
  point(tab, sunny_legs.plus(-55.0, 0.0))
  expect feet_x(tab, "sunny") == 655.0
  point(tab, last_seat_legs)
  tab.pointer_up()
  point(tab, sunny_legs)
  expect feet_x(tab, "sunny") == 1575.0 and seating(tab)[2] == "Set out Violet"
}

test "two fingers work two birds at once, and an interrupted touch lets go of both" {
  tab = open_page()
  tab.click("Set out Violet in seat 6")
  land_finger(tab, sunny_belly, finger: 1)
  land_finger(tab, last_seat_head, finger: 2)
  wait(500ms)
  expect mood(tab, "sunny") == "Warmed by a finger" and mood(tab, "violet") == "In your hand"
  tab.cancel_touch()
  wait(400ms)
  expect mood(tab, "sunny") == "Dry, and needs a dunk" and mood(tab, "violet") == mood(tab, "sunny")
  expect tilt(tab, "violet") < 10.0
}

test "every grip ends when the window loses the focus, and the late release does nothing" {
  tab = open_page()
  tab.click("Set out Violet in seat 6")
  land_finger(tab, sunny_belly, finger: 1)
  grab(tab, last_seat_head)
  wait(500ms)
  expect mood(tab, "sunny") == "Warmed by a finger" and mood(tab, "violet") == "In your hand"
  expect tab.count(css(".gripping")) == 1

  // Going to another tab blurs the window, and sends nothing for the pointers.
  tab.hide()
  tab.show()
  expect tab.count(css(".gripping")) == 0 and tab.count(css(".stage .finger")) == 0
  expect mood(tab, "sunny") == "Dry, and needs a dunk" and mood(tab, "violet") == mood(tab, "sunny")
  tab.pointer_up()
  wait(400ms)
  expect tilt(tab, "violet") < 10.0

  // The page goes on listening after the first time.
  grab(tab, sunny_belly)
  expect mood(tab, "sunny") == "Warmed by a finger"
  tab.hide()
  tab.show()
  expect mood(tab, "sunny") == "Dry, and needs a dunk"
}

test "a second finger on a belly that's held doesn't take the first one's warmth with it" {
  tab = open_page()
  land_finger(tab, sunny_belly, finger: 1)
  land_finger(tab, sunny_belly.plus(-10.0, 10.0), finger: 2)
  tab.finger_up(finger: 2)
  expect mood(tab, "sunny") == "Warmed by a finger"
  tab.finger_up(finger: 1)
  expect mood(tab, "sunny") == "Dry, and needs a dunk"
}

test "a head that's covered in the middle of a drag can't be pushed into the cup" {
  tab = open_page()
  grab(tab, sunny_head)
  point(tab, sunny_head.plus(60.0, 5.0))
  tab.press("j")
  point(tab, middle_cup)
  wait(2s)
  expect mood(tab, "sunny") == "Under the jar" and wetness(tab, "sunny") == "0% wet"
  expect tilt(tab, "sunny") < 10.0
}

test "a bird that's put away in the middle of a drag stays away" {
  tab = open_page()
  grab(tab, sunny_legs)
  tab.press_in("Put away", "enter")
  point(tab, last_seat_legs)
  tab.pointer_up()
  expect tab.count(css(".stage .sunny")) == 0
}

test "a click switches the fan, and a drag slides it as far as the end of its rail" {
  tab = open_page()
  grab(tab, fan_hub)
  tab.pointer_up()
  expect tab.count(css(".fan.on")) == 1
  grab(tab, fan_hub.plus(20.0, 0.0))
  point(tab, Point { x: 5.0, y: 56.0 })
  tab.pointer_up()
  expect tab.attribute(css(".fan.on"), "transform") == "translate(50 56)"
}

// A fired event has no button down, so this is how a release that went missing shows itself.
test "a finger comes off a belly when the mouse is seen moving with no button down" {
  tab = open_page()
  grab(tab, sunny_belly)
  expect mood(tab, "sunny") == "Warmed by a finger"
  tab.fire_event(picture(), "pointermove")
  expect mood(tab, "sunny") == "Dry, and needs a dunk"
}

test "any sign of a missing release ends any grip, and nothing follows the mouse afterward" {
  set_time_limit(120s)
  spot = each(sunny_head, sunny_belly, sunny_pivot, sunny_legs, fan_hub)
  tab = open_page()
  grab(tab, spot)
  expect tab.count(css(".gripping")) == 1
  tab.fire_event(picture(), each("pointerdown", "pointermove"))
  expect tab.count(css(".gripping")) == 0
  point(tab, Point { x: 1000.0, y: 400.0 })
  wait(400ms)
  expect mood(tab, "sunny") == "Dry, and needs a dunk" and tilt(tab, "sunny") < 5.0
  expect feet_x(tab, "sunny") == 705.0 and tab.value("Pivot") == "0"
  expect tab.attribute(css(".fan:not(.on)"), "transform") == "translate(855 56)"
}

test "a finger keeps its grip as it drags, though it has no buttons" {
  tab = open_page()
  land_finger(tab, sunny_head)
  slide_finger(tab, sunny_head.plus(100.0, 20.0))
  wait(1s)
  expect 47.0 < tilt(tab, "sunny") < 49.0
}

// A drag, and the keys that do the same from a control.
data Ways { from: Point, to: Point, control: Text, key: Text, presses: Int = 1 }

// A new kind of handle doesn't compile until it has a row here.
table ways_to_work(handle: Handle) -> Ways {
  :bird(_, :head)  => Ways { from: sunny_head, to: sunny_head.plus(102.0, 20.0), control: "Sunny", key: ".", presses: 9 }
  :bird(_, :belly) => Ways { from: sunny_belly, to: sunny_belly.plus(0.0, 5.0), control: "Sunny", key: "w" }
  :bird(_, :pivot) => Ways { from: sunny_pivot, to: sunny_pivot.plus(0.0, -12.0), control: "Pivot", key: "right" }
  :bird(_, :legs)  => Ways { from: sunny_legs, to: sunny_legs.plus(-55.0, 0.0), control: "Stand back", key: "enter" }
  :fan             => Ways { from: fan_hub, to: fan_hub.plus(20.0, 0.0), control: "Fan position", key: "right", presses: 4 }
}

fn state_of(tab: BrowserTab) -> (Text, F64, F64, Text, Text?) {
  fan = tab.attribute(css(".fan"), "transform")
  (mood(tab, "sunny"), tilt(tab, "sunny").floor(), feet_x(tab, "sunny"), tab.value("Pivot"), fan)
}

test "whatever a drag does, the keyboard can do too" {
  set_time_limit(120s)
  ways = ways_to_work(each(Part.all.map(part => Handle.bird(:sunny, part)) + [Handle.fan]))
  tab = open_page()
  untouched = state_of(tab)
  grab(tab, ways.from)
  point(tab, ways.to)
  wait(1s)
  dragged = state_of(tab)
  tab.pointer_up()
  tab.reload()
  for _ in 0..ways.presses { tab.press_in(ways.control, ways.key) }
  wait(1s)
  expect state_of(tab) == dragged and dragged != untouched
}

test "the towel ends a grip on its bird, so the rest of that press doesn't stop it" {
  set_time_limit(120s)
  (spot, drag) = each((sunny_head, 0.0), (sunny_head, 100.0), (sunny_belly, 0.0))
  tab = open_page()
  grab(tab, spot)
  tab.press("t")
  expect tab.count(css(".gripping")) == 0
  point(tab, spot.plus(drag, 0.0))
  tab.pointer_up()
  expect mood(tab, "sunny") == "Being toweled"

  // A new press does.
  grab(tab, spot)
  expect tab.count(css(".towel")) == 0 and tab.count(css(".stage .finger")) == 1
}

test "the towel leaves a finger that's on another bird, and a drag of its own bird's pivot" {
  tab = open_page()
  land_finger(tab, next_seat_belly)
  grab(tab, sunny_pivot)
  tab.press("t")
  point(tab, sunny_pivot.plus(0.0, -25.0))
  expect mood(tab, "sunny") == "Being toweled" and tab.value("Pivot") == "2"
  expect mood(tab, "minty") == "Warmed by a finger"
  tab.finger_up()
  expect mood(tab, "minty") != "Warmed by a finger"
}
