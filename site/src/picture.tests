// Pointing at the picture and measuring it, for the page's tests. The numbers here are the tests'
// own, and none comes from the rules or the drawing.
import test_tabs { BoundingBox, BrowserTab, role }

pub fn picture() -> Text { role(:img, "The table") }

// The picture is 1710 of its own lengths wide, whatever its size on the screen.
pub fn lengths_per_pixel(tab: BrowserTab) -> F64 { 1710.0 / tab.bounding_box(picture()).width }

// This is in the picture's lengths, unless a test says that it's on the screen.
pub data Point { x: F64, y: F64 }

pub fn Point.plus(self, across: F64, down: F64) -> Point { Point { x: @x + across, y: @y + down } }

pub fn Point.distance_to(self, other: Point) -> F64 { (@x - other.x).hypot(@y - other.y) }

pub fn Point.is_in_box(self, box: BoundingBox) -> Bool {
  box.x < @x < box.x + box.width and box.y < @y < box.y + box.height
}

pub fn center_of(box: BoundingBox) -> Point {
  Point { x: box.x + box.width / 2.0, y: box.y + box.height / 2.0 }
}

// Sunny as the page opens. She faces right, with her head straight above her pivot.
pub const sunny_head = Point { x: 705.0, y: 195.0 }
pub const sunny_pivot = Point { x: 705.0, y: 315.0 }
pub const sunny_belly = Point { x: 700.0, y: 375.0 }
pub const sunny_legs = Point { x: 715.0, y: 480.0 }

// A drag of Sunny's head to here wets her beak.
pub const middle_cup = Point { x: 850.0, y: 330.0 }

pub const fan_hub = Point { x: 855.0, y: 56.0 }

pub fn point(tab: BrowserTab, at: Point) { tab.point_at(picture(), at.x, at.y) }

pub fn grab(tab: BrowserTab, at: Point) {
  point(tab, at)
  tab.pointer_down()
}

pub fn land_finger(tab: BrowserTab, at: Point, finger: Int = 1) {
  tab.finger_down(picture(), at.x, at.y, finger: finger)
}

pub fn slide_finger(tab: BrowserTab, to: Point, finger: Int = 1) {
  tab.finger_move(picture(), to.x, to.y, finger: finger)
}
