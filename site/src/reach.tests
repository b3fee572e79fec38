// Whatever the screen, nothing is out of the player's reach.
import test_tabs { BrowserTab, css, role, wait }
import ./helpers { Screen, is_in_sight, open_puzzle, open_touch_screen, text_at, wetness }

with test_tabs

fn scrolled(tab: BrowserTab) -> F64 { -tab.bounding_box(css("main")).y }

// Swipes through the middle of the screen, so as to go this much further down the page.
fn swipe(tab: BrowserTab, screen: Screen, distance: F64) {
  (x, y) = (F64(screen.width) / 2.0, scrolled(tab) + F64(screen.height) / 2.0)
  tab.finger_down(css("main"), x, y + distance / 2.0)
  tab.finger_move(css("main"), x, y - distance / 2.0)
  tab.finger_up()
}

// Every swipe has to move the page.
fn swipe_to(tab: BrowserTab, screen: Screen, target: Str) {
  while not is_in_sight(tab, screen, target) {
    before = scrolled(tab)
    swipe(
      tab,
      screen,
      F64(screen.height) * if tab.bounding_box(target).y < 0.0 { -0.6 } else { 0.6 },
    )
    expect scrolled(tab) != before
  }
}

const phones_on_their_sides: List<Screen> = [
  Screen { width: 568, height: 320 },
  Screen { width: 592, height: 280 },
  Screen { width: 639, height: 360 },
]

test "on a phone that's on its side, swipes alone go down to Dunk and back up to Puzzles" {
  set_time_limit(120s)
  screen = each(phones_on_their_sides)
  tab = open_touch_screen(screen)
  for target in ["Dunk", "Puzzles"] { swipe_to(tab, screen, target) }
  expect not tab.overflows_horizontally(css("html"))
}

fn expect_puzzle_in_sight(tab: BrowserTab, screen: Screen, bird: Str) {
  expect text_at(tab, ".countdown") == "60 s" and not tab.overflows_horizontally(css("html"))
  for part in [".goal", ".countdown", "#trial", ".{bird} .grip-head", ".{bird} .grip-belly"] {
    expect is_in_sight(tab, screen, css(":is(.puzzle, .stage) {part}"))
  }
}

test "on a small phone, a puzzle opens with its goal, countdown and Go in sight, and Rosa too" {
  set_time_limit(120s)
  (width, height) = each((568, 320), (639, 360), (320, 568))
  screen = Screen { width, height }
  tab = open_touch_screen(screen)
  for title in ["Hurry up", "Staircase"] {
    open_puzzle(tab, title)
    wait(1s)
    expect_puzzle_in_sight(tab, screen, "rosa")
  }
}
