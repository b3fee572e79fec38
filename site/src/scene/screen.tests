// These hold the brief's rules to where things land on the screen, after every transform and style.
// They take no measurement from the rules.
import test_tabs { BoundingBox, BrowserTab, css, role, wait }
import ../helpers { numbers_at, numbers_in, open_page, tilt, units, wetness }

with test_tabs

// A point on the screen, in pixels.
data Spot { x: F64, y: F64 }

fn middle(box: BoundingBox) -> Spot {
  Spot { x: box.x + box.width / 2.0, y: box.y + box.height / 2.0 }
}

fn middle_of(tab: BrowserTab, selector: Str) -> Spot { middle(tab.bounding_box(css(selector))) }

// Finds a point of a bird's body on the screen. A tilted path's box is too loose for that, so this
// goes by two parts whose middles are known: the collar, at the body's origin, and the eye.
fn on_screen(tab: BrowserTab, bird: Str, facing: F64, x: F64, y: F64) -> Spot {
  (collar, eye) = (middle_of(tab, "{bird} .collar"), middle_of(tab, "{bird} .eye"))
  (eye_x, eye_y) =
    (numbers_at(tab, "{bird} .eye", "cx")[0], numbers_at(tab, "{bird} .eye", "cy")[0])
  (across, down) = ((eye.x - collar.x) * facing, eye.y - collar.y)
  reach = x.hypot(y) * across.hypot(down) / eye_x.hypot(eye_y)
  angle = y.atan2(x) + down.atan2(across) - eye_y.atan2(eye_x)
  Spot { x: collar.x + facing * reach * angle.cos(), y: collar.y + reach * angle.sin() }
}

fn is_near(a: Spot, b: Spot) -> Bool { (a.x - b.x).hypot(a.y - b.y) < 0.5 }

fn is_inside(spot: Spot, box: BoundingBox) -> Bool {
  box.x < spot.x < box.x + box.width and box.y < spot.y < box.y + box.height
}

fn beak_tip(tab: BrowserTab, bird: Str, facing: F64) -> Spot {
  [x, y] = numbers_at(tab, "{bird} .beak-tip", "d")[6..8] else panic("the beak has no tip")
  tip = on_screen(tab, bird, facing, x, y)
  expect is_inside(tip, tab.bounding_box(css("{bird} .beak-tip")))
  tip
}

// The pixels in one of the picture's lengths.
fn scale(tab: BrowserTab) -> F64 { tab.bounding_box(role(:img, "The table")).width / 1710.0 }

fn facing_of(seat: Int) -> F64 {
  if seat % 2 == 0 { 1.0 } else { -1.0 }
}

// A table with only Sunny on it, in the first seat.
fn open_with_one_bird() -> BrowserTab {
  tab = open_page()
  for bird in ["Rosa", "Mango", "Minty", "Skye"] {
    tab.click(bird)
    tab.click("Put away")
  }

  for _ in 0..2 { tab.click("Move left") }
  tab
}

// Dunks Sunny, and returns whether that wet her beak, and whether its tip is drawn in the water.
fn dunk(tab: BrowserTab, seat: Int) -> (Bool, Bool) {
  before = numbers_in(wetness(tab, "sunny"))[0]
  tab.click("Dunk")
  wait(800ms)
  tip = beak_tip(tab, ".stage .sunny", facing_of(seat))
  (
    numbers_in(wetness(tab, "sunny"))[0] > before,
    is_inside(tip, tab.bounding_box(css(".cup-{seat / 2} .water"))),
  )
}

test "in every seat, a beak gets wet just if its tip is drawn inside the water" {
  set_time_limit(120s)
  tab = open_with_one_bird()
  for seat in 0..6 {
    cup = ["Left cup", "Middle cup", "Right cup"][seat / 2]
    tab.type(cup, "100")
    tab.click("Stand back")
    expect dunk(tab, seat) == (false, false)

    // A full bow puts the tip 33.8 below the pivot. These levels are 34.1 and 31.2 below it.
    tab.type(cup, "54")
    tab.click("Stand back")
    expect dunk(tab, seat) == (false, false)

    // She's still bowed, so a cup that's drawn even a little out of place shows here. The tip is
    // 107.5 ahead of her feet, and the middle of the cup is 150 ahead.
    tip = beak_tip(tab, ".stage .sunny", facing_of(seat))
    water = tab.bounding_box(css(".cup-{seat / 2} .water"))
    expect ((water.y - tip.y) / scale(tab) - 0.24).abs() < 0.1
    expect ((middle(water).x - tip.x) * facing_of(seat) / scale(tab) - 42.5).abs() < 0.1

    // The bowl is 136 wide, and has just begun to curve in at this level.
    expect (water.width / scale(tab) - 135.8).abs() < 0.1
    tab.type(cup, "60")
    expect dunk(tab, seat) == (true, true)
    tab.type(cup, "0")
    if seat < 5 { tab.click("Move right") }
  }
}

// How far the neck's lower end is drawn above its pool, in the picture's lengths.
fn end_above_pool(tab: BrowserTab, facing: F64) -> F64 {
  [x, y, ..] = numbers_at(tab, ".stage .sunny .tube", "d") else panic("the neck has no end")
  end = on_screen(tab, ".stage .sunny", facing, x, y)
  expect is_inside(end, tab.bounding_box(css(".stage .sunny .tube")))
  (tab.bounding_box(css(".stage .sunny .belly-pool")).y - end.y) / scale(tab)
}

// Drags the pointer round a pivot at `x`, to this many degrees from straight above it.
fn point_round(tab: BrowserTab, x: F64, degrees: F64) {
  angle = degrees.to_radians()
  tab.point_at(role(:img, "The table"), x + 120.0 * angle.sin(), 315.0 - 120.0 * angle.cos())
}

test "a neck drains only once its end is drawn out of the pool, and until the pool is back at it" {
  (seat, feet_x) = each((2, 705.0), (3, 1005.0))
  facing = facing_of(seat)
  tab = open_page()
  if seat == 3 { tab.click("Move right") }

  // With the pivot this high she never tips, however full her head gets.
  tab.type("Pivot", "5")
  tab.click("Warm")
  wait(6s)
  lean = tilt(tab, "sunny")
  point_round(tab, feet_x, 0.0)
  tab.pointer_down()

  // At 57° the end is 7.45 below the middle of the belly, and the lowest pool is 7 below it.
  point_round(tab, feet_x, facing * (57.5 - lean))
  wait(1s)
  expect units(tab, "sunny") == [600.0, 200.0, 200.0] and -0.5 < end_above_pool(tab, facing) < 0.0

  // At 65° the end is at the surface of 730 units. She's drawn half a degree further over than the
  // rules take her to be, which lifts it by 0.24.
  point_round(tab, feet_x, facing * (65.5 - lean))
  wait(2s)
  expect 729.0 <= units(tab, "sunny")[0] <= 731.0
  expect (end_above_pool(tab, facing) - 0.24).abs() < 0.1
}

test "the close-up's rings are on the neck's end and the beak's tip, and each lights for its own rule" {
  (is_back, lit_rings) = each((true, 1), (false, 2))
  tab = open_page()
  if is_back { tab.click("Stand back") }
  expect tab.count(css(".ring.lit")) == 0
  tab.click("Dunk")
  wait(800ms)
  expect tab.count(css(".ring.lit")) == lit_rings
    and tab.count(css(".beak-ring.lit")) == lit_rings - 1

  [x, y, ..] = numbers_at(tab, ".close-up .tube", "d") else panic("the neck has no end")
  (end, tip) = (on_screen(tab, ".close-up", 1.0, x, y), beak_tip(tab, ".close-up", 1.0))
  expect is_near(middle_of(tab, ".ring:not(.beak-ring)"), end)
  expect is_near(middle_of(tab, ".beak-ring"), tip)
}

test "a splash is drawn on the water where the beak went in, and only for a moment" {
  tab = open_page()
  tab.click("Stand back")
  tab.click("Dunk")
  wait(600ms)
  expect tab.count(css(".sunny .splash")) == 0
  tab.click("Stand back")
  wait(200ms)
  ripple = middle_of(tab, ".sunny .splash ellipse:first-child")
  expect (ripple.y - tab.bounding_box(css(".cup-1 .water")).y).abs() < 0.5
  expect (ripple.x - beak_tip(tab, ".stage .sunny", 1.0).x).abs() / scale(tab) < 8.0
  wait(1s)
  expect tab.count(css(".sunny .splash")) == 0
}

test "the jar is drawn round its own bird, whichever way that faces" {
  tab = open_page()
  (bird, facing) = each(("Sunny", 1.0), ("Minty", -1.0))
  tab.click(bird)
  tab.click("Pause")
  tab.click("Jar")
  jar = tab.bounding_box(css(".jar"))
  expect is_inside(beak_tip(tab, ".stage .{bird.lower_ascii()}", facing), jar)
  expect is_inside(middle_of(tab, ".stage .{bird.lower_ascii()} .belly .glass"), jar)
  expect tab.bounding_boxes(css(".stage .pin")).count(pin => pin.overlaps(jar)) == 1
}

// A table that's paused just after Sunny's beak has gone in, with no other bird at her cup.
fn open_at_splash() -> BrowserTab {
  tab = open_page()
  for button in ["Minty", "Put away", "Sunny", "Dunk"] { tab.click(button) }
  wait(500ms)
  tab.click("Pause")
  tab
}

test "a splash stays on the water when its bird steps back" {
  tab = open_at_splash()
  tab.click("Stand back")
  ripple = middle_of(tab, ".sunny .splash ellipse:first-child")
  water = tab.bounding_box(css(".cup-1 .water"))
  expect water.x < ripple.x < water.x + water.width
}

test "however a bird is moved, its splash stays where the beak went in" {
  buttons = each<List<Text>>(["Stand back"], ["Move left"], ["Move right"], ["Mango", "Move right"])
  tab = open_at_splash()
  before = middle_of(tab, ".sunny .splash ellipse:first-child")
  for button in buttons { tab.click(button) }
  expect is_near(middle_of(tab, ".sunny .splash ellipse:first-child"), before)
}
