// These hold the brief's rules to where things land on the screen, after every transform and style.
// They take no measurement from the rules. Their points are on the screen, in pixels.
import test_tabs { BrowserTab, css, wait }
import ../helpers { numbers_at, numbers_in, open_page, open_with_only_sunny, tilt, units, wetness }
import ../picture { Point, center_of, lengths_per_pixel, point, sunny_pivot }

with test_tabs

fn center_at(tab: BrowserTab, selector: Str) -> Point { center_of(tab.bounding_box(css(selector))) }

// Finds a point of a bird's body on the screen. A tilted path's box is too loose for that, so this
// goes by two parts whose middles are known: the collar, at the body's origin, and the eye.
fn on_screen(tab: BrowserTab, bird: Str, facing: F64, x: F64, y: F64) -> Point {
  (collar, eye) = (center_at(tab, "{bird} .collar"), center_at(tab, "{bird} .eye"))
  (eye_x, eye_y) =
    (numbers_at(tab, "{bird} .eye", "cx")[0], numbers_at(tab, "{bird} .eye", "cy")[0])
  (across, down) = ((eye.x - collar.x) * facing, eye.y - collar.y)
  reach = x.hypot(y) * across.hypot(down) / eye_x.hypot(eye_y)
  angle = y.atan2(x) + down.atan2(across) - eye_y.atan2(eye_x)
  Point { x: collar.x + facing * reach * angle.cos(), y: collar.y + reach * angle.sin() }
}

fn is_near(a: Point, b: Point) -> Bool { a.distance_to(b) < 0.5 }

fn beak_tip(tab: BrowserTab, bird: Str, facing: F64) -> Point {
  [x, y] = numbers_at(tab, "{bird} .beak-tip", "d")[6..8] else panic("the beak has no tip")
  tip = on_screen(tab, bird, facing, x, y)
  expect tip.is_in_box(tab.bounding_box(css("{bird} .beak-tip")))
  tip
}

fn facing_of(seat: Int) -> F64 {
  if seat % 2 == 0 { 1.0 } else { -1.0 }
}

// Dunks Sunny, and returns whether that wet her beak, and whether its tip is drawn in the water.
fn dunk(tab: BrowserTab, seat: Int) -> (Bool, Bool) {
  before = numbers_in(wetness(tab, "sunny"))[0]
  tab.click("Dunk")
  wait(800ms)
  tip = beak_tip(tab, ".stage .sunny", facing_of(seat))
  (
    numbers_in(wetness(tab, "sunny"))[0] > before,
    tip.is_in_box(tab.bounding_box(css(".cup-{seat / 2} .water"))),
  )
}

test "in every seat, a beak gets wet just if its tip is drawn inside the water" {
  set_time_limit(120s)
  tab = open_with_only_sunny()
  for _ in 0..2 { tab.click("Move left") }
  for seat in 0..6 {
    cup = ["Left cup", "Middle cup", "Right cup"][seat / 2]
    tab.type(cup, "100")
    tab.click("Stand back")
    expect dunk(tab, seat) == (false, false)

    // A full bow puts the tip 33.8 below the pivot. These levels are 34.1 and 31.2 below it.
    tab.type(cup, "54")
    tab.click("Stand back")
    expect dunk(tab, seat) == (false, false)

    // She's still bowed, so a cup that's drawn even a little out of place shows here. The tip is
    // 107.5 ahead of her feet, and the middle of the cup is 150 ahead.
    tip = beak_tip(tab, ".stage .sunny", facing_of(seat))
    water = tab.bounding_box(css(".cup-{seat / 2} .water"))
    expect ((water.y - tip.y) * lengths_per_pixel(tab) - 0.24).abs() < 0.1
    expect ((center_of(water).x - tip.x) * facing_of(seat) * lengths_per_pixel(tab) - 42.5).abs()
      < 0.1

    // The bowl is 136 wide, and has just begun to curve in at this level.
    expect (water.width * lengths_per_pixel(tab) - 135.8).abs() < 0.1
    tab.type(cup, "60")
    expect dunk(tab, seat) == (true, true)
    tab.type(cup, "0")
    if seat < 5 { tab.click("Move right") }
  }
}

// How far the neck's lower end is drawn above its pool, in the picture's lengths.
fn end_above_pool(tab: BrowserTab, facing: F64) -> F64 {
  [x, y, ..] = numbers_at(tab, ".stage .sunny .tube", "d") else panic("the neck has no end")
  end = on_screen(tab, ".stage .sunny", facing, x, y)
  expect end.is_in_box(tab.bounding_box(css(".stage .sunny .tube")))
  (tab.bounding_box(css(".stage .sunny .belly-pool")).y - end.y) * lengths_per_pixel(tab)
}

// Drags the pointer round a pivot at `x`, to this many degrees from straight above it.
fn point_round(tab: BrowserTab, x: F64, degrees: F64) {
  angle = degrees.to_radians()
  point(tab, Point { x, y: sunny_pivot.y }.plus(120.0 * angle.sin(), -120.0 * angle.cos()))
}

test "a neck drains only once its end is drawn out of the pool, and until the pool is back at it" {
  (seat, feet_x) = each((2, 705.0), (3, 1005.0))
  facing = facing_of(seat)
  tab = open_page()
  if seat == 3 { tab.click("Move right") }

  // With the pivot this high she never tips, however full her head gets.
  tab.type("Pivot", "5")
  tab.click("Warm")
  wait(6s)
  lean = tilt(tab, "sunny")
  point_round(tab, feet_x, 0.0)
  tab.pointer_down()

  // At 57° the end is 7.45 below the middle of the belly, and the lowest pool is 7 below it.
  point_round(tab, feet_x, facing * (57.5 - lean))
  wait(1s)
  expect units(tab, "sunny") == [600.0, 200.0, 200.0] and -0.5 < end_above_pool(tab, facing) < 0.0

  // At 65° the end is at the surface of 730 units. She's drawn half a degree further over than the
  // rules take her to be, which lifts it by 0.24.
  point_round(tab, feet_x, facing * (65.5 - lean))
  wait(2s)
  expect 729.0 <= units(tab, "sunny")[0] <= 731.0
  expect (end_above_pool(tab, facing) - 0.24).abs() < 0.1
}

test "the close-up's rings are on the neck's end and the beak's tip, and each lights for its own rule" {
  (is_back, lit_rings) = each((true, 1), (false, 2))
  tab = open_page()
  if is_back { tab.click("Stand back") }
  expect tab.count(css(".ring.lit")) == 0
  tab.click("Dunk")
  wait(800ms)
  expect tab.count(css(".ring.lit")) == lit_rings
    and tab.count(css(".beak-ring.lit")) == lit_rings - 1

  [x, y, ..] = numbers_at(tab, ".close-up .tube", "d") else panic("the neck has no end")
  (end, tip) = (on_screen(tab, ".close-up", 1.0, x, y), beak_tip(tab, ".close-up", 1.0))
  expect is_near(center_at(tab, ".ring:not(.beak-ring)"), end)
  expect is_near(center_at(tab, ".beak-ring"), tip)
}

test "a splash is drawn on the water where the beak went in, and only for a moment" {
  tab = open_page()
  tab.click("Stand back")
  tab.click("Dunk")
  wait(600ms)
  expect tab.count(css(".sunny .splash")) == 0
  tab.click("Stand back")
  wait(200ms)
  ripple = center_at(tab, ".sunny .splash ellipse:first-child")
  expect (ripple.y - tab.bounding_box(css(".cup-1 .water")).y).abs() < 0.5
  expect (ripple.x - beak_tip(tab, ".stage .sunny", 1.0).x).abs() * lengths_per_pixel(tab) < 8.0
  wait(1s)
  expect tab.count(css(".sunny .splash")) == 0
}

test "the jar is drawn round its own bird, whichever way that faces" {
  tab = open_page()
  (bird, facing) = each(("Sunny", 1.0), ("Minty", -1.0))
  tab.click(bird)
  tab.click("Pause")
  tab.click("Jar")
  jar = tab.bounding_box(css(".jar"))
  expect beak_tip(tab, ".stage .{bird.lower_ascii()}", facing).is_in_box(jar)
  expect center_at(tab, ".stage .{bird.lower_ascii()} .belly .glass").is_in_box(jar)
  expect tab.bounding_boxes(css(".stage .pin")).count(pin => pin.overlaps(jar)) == 1
}

// A table that's paused just after Sunny's beak has gone in, with no other bird at her cup.
fn open_at_splash() -> BrowserTab {
  tab = open_page()
  for button in ["Minty", "Put away", "Sunny", "Dunk"] { tab.click(button) }
  wait(500ms)
  tab.click("Pause")
  tab
}

test "a splash stays on the water when its bird steps back" {
  tab = open_at_splash()
  tab.click("Stand back")
  ripple = center_at(tab, ".sunny .splash ellipse:first-child")
  water = tab.bounding_box(css(".cup-1 .water"))
  expect water.x < ripple.x < water.x + water.width
}

test "however a bird is moved, its splash stays where the beak went in" {
  buttons = each<List<Text>>(["Stand back"], ["Move left"], ["Move right"], ["Mango", "Move right"])
  tab = open_at_splash()
  before = center_at(tab, ".sunny .splash ellipse:first-child")
  for button in buttons { tab.click(button) }
  expect is_near(center_at(tab, ".sunny .splash ellipse:first-child"), before)
}
