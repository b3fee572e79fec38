// Whatever the screen, nothing is out of the player's reach.
import random
import test_tabs { BrowserTab, css, wait }
import ./helpers {
  Screen, draw_screen, is_in_sight, open_puzzle, open_touch_screen, text_at, wetness,
}
import ./picture {
  fan_hub, land_finger, lengths_per_pixel, middle_cup, picture, slide_finger, sunny_belly,
  sunny_head, sunny_legs, sunny_pivot,
}

with test_tabs

fn scrolled(tab: BrowserTab) -> F64 { -tab.bounding_box(css("main")).y }

// Swipes to go down the page, or up it if `way` is -1, and returns whether the page moved. A finger
// that lands on a bird or the fan drags that instead, so it tries again further to the side.
fn swipe(tab: BrowserTab, screen: Screen, way: F64) -> Bool {
  before = scrolled(tab)
  (middle, reach) = (before + F64(screen.height) / 2.0, way * 0.3 * F64(screen.height))
  [0.5, 0.35, 0.2].any(share => {
    x = share * tab.bounding_box(css("main")).width
    tab.finger_down(css("main"), x, middle + reach)
    tab.finger_move(css("main"), x, middle - reach)
    tab.finger_up()
    way * (scrolled(tab) - before) > 0.0
  })
}

fn swipe_to(tab: BrowserTab, screen: Screen, target: Str) {
  while not is_in_sight(tab, screen, target) {
    expect swipe(tab, screen, if tab.bounding_box(target).y < 0.0 { -1.0 } else { 1.0 })
  }
}

// Turns the wheel, which can stop the page anywhere.
fn stop_at(tab: BrowserTab, y: F64) { tab.scroll_by(css("main"), 0.0, y - scrolled(tab)) }

// Brings this height in the picture to the middle of the screen, if the page goes that far.
fn center_on(tab: BrowserTab, screen: Screen, y: F64) {
  on_screen = tab.bounding_box(picture()).y + y / lengths_per_pixel(tab)
  stop_at(tab, scrolled(tab) + on_screen - F64(screen.height) / 2.0)
}

const phones_on_their_sides: List<Screen> = [
  Screen { width: 568, height: 320 },
  Screen { width: 592, height: 280 },
  Screen { width: 639, height: 360 },
]

test "on a phone that's on its side, swipes alone go down to Dunk and back up to Puzzles" {
  set_time_limit(120s)
  screen = each(phones_on_their_sides)
  tab = open_touch_screen(screen)
  for target in ["Dunk", "Puzzles"] { swipe_to(tab, screen, target) }
  expect not tab.overflows_horizontally(css("html"))
}

fn expect_puzzle_in_sight(tab: BrowserTab, screen: Screen, bird: Str) {
  expect text_at(tab, ".countdown") == "60 s" and not tab.overflows_horizontally(css("html"))
  for part in [".goal", ".countdown", "#trial", ".{bird} .grip-head", ".{bird} .grip-belly"] {
    expect is_in_sight(tab, screen, css(":is(.puzzle, .stage) {part}"))
  }
}

test "on a small phone, a puzzle opens with its goal, countdown and Go in sight, and Rosa too" {
  set_time_limit(120s)
  (width, height) = each((568, 320), (639, 360), (320, 568))
  screen = Screen { width, height }
  tab = open_touch_screen(screen)
  for title in ["Hurry up", "Staircase"] {
    open_puzzle(tab, title)
    wait(1s)
    expect_puzzle_in_sight(tab, screen, "rosa")
  }
}

fn expect_controls_in_reach(screen: Screen, is_in_puzzle: Bool, depth: Int) {
  tab = open_touch_screen(screen)
  if is_in_puzzle { open_puzzle(tab, "Staircase") }
  stop_at(tab, F64(depth))
  for target in [css("[aria-label='The room'] > :last-child"), "Dunk", "Puzzles"] {
    swipe_to(tab, screen, target)
  }

  for box in tab.bounding_boxes(css("a, button, input")) {
    expect box.x >= 0.0 and box.x + box.width <= F64(screen.width)
  }

  expect not tab.overflows_horizontally(css("html"))
}

test "on any screen, from wherever the page has stopped, swipes reach the last control and the first" {
  set_time_limit(120s)
  var rng = random.new(each(0..6))
  screen = draw_screen(edit rng, 280)
  expect_controls_in_reach(screen, rng.chance(0.5), rng.below(1000))
}

test "on the shortest screens, with the picture at the top, swipes reach the last control and the first" {
  set_time_limit(120s)
  expect_controls_in_reach(Screen { width: each(320, 639, 640, 2000), height: 280 }, false, 120)
}

test "a finger that drags a bird or the fan never scrolls the page" {
  set_time_limit(120s)
  screen = each(phones_on_their_sides + [Screen { width: 768, height: 500 }])
  tab = open_touch_screen(screen)
  for spot in [fan_hub, sunny_legs, sunny_belly, sunny_pivot, sunny_head] {
    center_on(tab, screen, spot.y)
    land_finger(tab, spot)
    before = scrolled(tab)
    for down in [55.0, -55.0] {
      slide_finger(tab, spot.plus(0.0, down))
      expect scrolled(tab) == before and tab.count(css(".gripping")) == 1
    }

    tab.finger_up()
  }
}

test "on a phone that's on its side, a head that's dragged into the cup is wetted" {
  set_time_limit(120s)
  screen = each(phones_on_their_sides)
  tab = open_touch_screen(screen)
  center_on(tab, screen, 260.0)
  before = scrolled(tab)
  land_finger(tab, sunny_head)
  slide_finger(tab, middle_cup)
  wait(1s)
  expect wetness(tab, "sunny") == "100% wet" and scrolled(tab) == before
}

// Each is picked from a page that's scrolled, with the Puzzles button at the screen's top edge.
fn expect_each_puzzle_in_sight(screen: Screen) {
  tab = open_touch_screen(screen)
  for (title, bird) in [
    ("Hurry up", "rosa"),
    ("Last drops", "sunny"),
    ("In step", "rosa"),
    ("Monsoon", "rosa"),
    ("Staircase", "rosa"),
  ] {
    stop_at(tab, scrolled(tab) + tab.bounding_box("Puzzles").y)
    open_puzzle(tab, title)
    wait(500ms)
    expect_puzzle_in_sight(tab, screen, bird)
  }
}

test "on any screen from 320 high, each puzzle opens in sight" {
  set_time_limit(120s)
  var rng = random.new(each(0..6))
  expect_each_puzzle_in_sight(draw_screen(edit rng, 320))
}

test "on the shortest screen of each layout, each puzzle opens in sight" {
  set_time_limit(120s)
  (width, height) = each(
    (320, 320),
    (384, 320),
    (639, 320),
    (640, 320),
    (1119, 320),
    (1120, 320),
    (2000, 320),
    (639, 672),
  )
  expect_each_puzzle_in_sight(Screen { width, height })
}

// Opens each dialog twice, since the first time leaves it scrolled to its end.
fn expect_dialogs_in_reach(tab: BrowserTab, screen: Screen) {
  for button in ["How to play", "Puzzles", "How to play", "Puzzles"] {
    tab.click(button)
    expect is_in_sight(tab, screen, css("dialog h2"))
      and not tab.overflows_horizontally(css("dialog"))
    expect tab.bounding_box(css("dialog h2")).y > tab.bounding_box(css("dialog")).y
    tab.scroll_by(css("dialog"), 0.0, 2000.0)
    expect is_in_sight(tab, screen, "Back to the birds")
    tab.press("escape")
  }
}

test "on any screen and any table, each dialog opens at its title and can be read to its end" {
  set_time_limit(120s)
  seed = each(0..6)
  var rng = random.new(seed)
  screen = if seed == 0 { Screen { width: 320, height: 280 } } else { draw_screen(edit rng, 280) }
  tab = open_touch_screen(screen)
  if seed % 3 > 0 { open_puzzle(tab, "Hurry up") }
  if seed % 3 > 1 { tab.click("Go") }
  expect_dialogs_in_reach(tab, screen)
}
