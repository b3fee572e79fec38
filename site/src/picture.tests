// Pointing at the picture and measuring it, for the page's tests. The numbers here are the tests'
// own, and none comes from the rules or the drawing.
import test_tabs { BrowserTab, role }

pub fn picture() -> Text { role(:img, "The table") }

// A point in the picture, which is 1710 lengths wide.
pub data Point { x: F64, y: F64 }

pub fn Point.plus(self, across: F64, down: F64) -> Point { Point { x: @x + across, y: @y + down } }

// Sunny as the page opens. She faces right, with her head straight above her pivot.
pub const sunny_head = Point { x: 705.0, y: 195.0 }
pub const sunny_pivot = Point { x: 705.0, y: 315.0 }
pub const sunny_belly = Point { x: 700.0, y: 375.0 }
pub const sunny_legs = Point { x: 715.0, y: 480.0 }

// A drag of Sunny's head to here wets her beak.
pub const middle_cup = Point { x: 850.0, y: 330.0 }

pub const fan_hub = Point { x: 855.0, y: 56.0 }

pub fn point(tab: BrowserTab, at: Point) { tab.point_at(picture(), at.x, at.y) }

pub fn grab(tab: BrowserTab, at: Point) {
  point(tab, at)
  tab.pointer_down()
}

pub fn land_finger(tab: BrowserTab, at: Point, finger: Int = 1) {
  tab.finger_down(picture(), at.x, at.y, finger: finger)
}

pub fn slide_finger(tab: BrowserTab, to: Point, finger: Int = 1) {
  tab.finger_move(picture(), to.x, to.y, finger: finger)
}
