import test_tabs { BrowserTab, css, wait }
import ../helpers {
  Screen, counts, is_in_sight, mood, open_page, open_puzzle, run_trial, text_at, tilt, wetness,
}
import ../picture { Point, fan_hub, grab, point, sunny_belly, sunny_head, sunny_legs, sunny_pivot }

with test_tabs

fn slide_pivot(tab: BrowserTab, bird: Str, notch: Str) {
  tab.click(bird)
  tab.type("Pivot", notch)
}

fn verdict_of(tab: BrowserTab) -> Text { text_at(tab, ".verdict") }

test "Hurry up is 7 short by itself, and the fan solves it" {
  tab = open_page()
  open_puzzle(tab, "Hurry up")
  run_trial(tab)
  expect counts(tab) == "9" and verdict_of(tab) == "Not yet Rosa is 7 short."
  for button in ["Try again", "Fan"] { tab.click(button) }
  run_trial(tab)
  expect counts(tab) == "20" and verdict_of(tab) == "Solved with 1 change. That earns a star!"
}

test "the countdown and the counts follow the table's own time, and then it all freezes" {
  tab = open_page()
  open_puzzle(tab, "Hurry up")
  expect text_at(tab, ".countdown") == "60 s" and counts(tab) == "0"
  tab.click("Go")
  wait(500ms)
  expect mood(tab, "rosa") == "Being dunked"
  wait(30s)
  expect text_at(tab, ".countdown") == "30 s" and verdict_of(tab) == ""
  expect counts(tab) == "5" and tab.count(css(".lane.rosa .sip")) == 5
  tab.click("4×")
  wait(8s)
  frozen = (tab.screen(), tilt(tab, "rosa"), tab.attribute(css(".lane polyline"), "points"))
  wait(5s)
  expect (tab.screen(), tilt(tab, "rosa"), tab.attribute(css(".lane polyline"), "points")) == frozen
  expect text_at(tab, ".countdown") == "0 s" and tab.count(css("main.paused")) == 1
}

test "Try again keeps the set-up, with a dry bird, empty charts and the puzzle's water" {
  tab = open_page()
  open_puzzle(tab, "Last drops")
  slide_pivot(tab, "Sunny", "2")
  tab.click("Fan")
  tab.type("Fan position", "450")
  run_trial(tab)
  expect counts(tab) == "9" and verdict_of(tab) == "Solved with 2 changes. That earns a star!"
  expect tab.value("Middle cup") == "53" and tab.count(css(".mark")) > 0
  tab.click("Try again")
  expect tab.value("Middle cup") == "58" and wetness(tab, "sunny") == "0% wet"
  expect tab.value("Pivot") == "2"
    and tab.attribute(css(".fan.on"), "transform") == "translate(450 56)"
  expect tab.count(css(".mark")) == 0 and tab.attribute(css(".lane polyline"), "points") == ""
  expect counts(tab) == "0" and verdict_of(tab) == ""
}

test "a verdict names only what fell short" {
  tab = open_page()
  open_puzzle(tab, "In step")
  for button in ["Mango", "Fan"] { tab.click(button) }
  run_trial(tab)
  expect counts(tab) == "16 17" and verdict_of(tab) == "Not yet The counts aren't equal."
}

test "field notes are found during a trial" {
  tab = open_page()
  open_puzzle(tab, "Hurry up")
  tab.click("Fan")
  run_trial(tab)
  expect text_at(tab, ".found strong") == "Tailwind"
}

// Staircase, set up with four changes that solve it.
fn open_staircase_solution() -> BrowserTab {
  tab = open_page()
  open_puzzle(tab, "Staircase")
  tab.click("Jar")
  slide_pivot(tab, "Mango", "3")
  slide_pivot(tab, "Sunny", "1")
  for button in ["Violet", "Fan"] { tab.click(button) }
  tab
}

// Tries each key that works on a bird, each drag, and a click on the jar, the fan and a cup.
fn meddle(tab: BrowserTab) {
  tools = [
    "Dunk", "Flick", "Warm", "Fan", "Jar", "Move left", "Move right", "Stand back", "Put away",
  ]
  sliders = ["Pivot", "Humidity", "Left cup", "Middle cup", "Right cup", "Fan position"]
  tab.click("Sunny")
  for control in tools[..] + sliders { expect tab.is_disabled(control) }
  for key in ["d", "f", ".", ",", "l", "w", "b", "j", "[", "[", "j"] { tab.press(key) }
  fan = Point { x: 1575.0, y: fan_hub.y }
  for spot in [sunny_head, sunny_belly, sunny_pivot, sunny_legs, fan] {
    grab(tab, spot)
    point(tab, spot.plus(-200.0, 30.0))
    wait(100ms)
    tab.pointer_up()
  }

  for part in [".jar", ".grip-fan", ".cup-1 .bowl"] { tab.click(css(part)) }
}

test "no speed, pause or meddling changes a trial, or the table after its verdict" {
  set_time_limit(120s)
  tab = open_staircase_solution()
  for button in ["4×", "Go"] { tab.click(button) }
  wait(2s)
  meddle(tab)
  tab.click("Pause")
  left = text_at(tab, ".countdown")
  meddle(tab)
  wait(1s)
  expect text_at(tab, ".countdown") == left and tab.is_visible("Play")
  tab.click("¼×")
  wait(2s)
  tab.click("4×")
  wait(13s)
  expect counts(tab) == "0 7 8 9 11 20"
    and verdict_of(tab) == "Solved with 4 changes. That earns a star!"
  cards = text_at(tab, ".cards")
  meddle(tab)
  expect counts(tab) == "0 7 8 9 11 20" and text_at(tab, ".cards") == cards
  expect wetness(tab, "rosa") == "0% wet" and tab.count(css(".jar, .fan.on")) == 2
}

test "Stop ends a trial with no verdict, and the set-up is back" {
  tab = open_staircase_solution()
  cards = text_at(tab, ".cards")
  for button in ["4×", "Go"] { tab.click(button) }
  wait(5s)
  tab.click("Stop")
  wait(15s)
  expect verdict_of(tab) == "" and text_at(tab, ".changes") == "4 changes, par 4"
  expect text_at(tab, ".cards") == cards and tab.count(css(".mark")) == 0 and tab.is_enabled("Go")
}

test "a puzzle can be played from start to end by keyboard, and the focus is never lost" {
  tab = open_page()
  for button in ["4×", "Puzzles", "Hurry up"] { tab.press_in(button, "enter") }
  expect tab.is_focused("Go")
  for key in ["b", "enter"] { tab.press(key) }
  expect tab.is_focused("Stop")
  wait(16s)
  expect counts(tab) == "20" and tab.is_focused("Try again")
  for key in ["tab", "enter"] { tab.press(key) }
  expect tab.is_focused("Puzzles") and tab.count(css(".puzzle")) == 0
}

test "the birds celebrate a solution until the next try, with stars if it earned one" {
  (mango_pivot, fan_position, bursts, has_stars) =
    each(("1", "435", 0, false), ("-3", "285", 2, false), ("1", "420", 2, true))
  tab = open_page()
  open_puzzle(tab, "In step")
  slide_pivot(tab, "Mango", mango_pivot)
  tab.click("Fan")
  tab.type("Fan position", fan_position)
  run_trial(tab)
  expect tab.count(css(".celebration")) == bursts and (tab.count(css(".gold")) > 0) == has_stars
  tab.click("Try again")
  expect tab.count(css(".celebration")) == 0
}

test "the goal, the countdown and Go are in sight with the birds, on a laptop and on a phone" {
  set_time_limit(120s)
  tab = open_page()
  for (width, height) in [(1366, 650), (390, 700), (360, 560), (320, 560), (844, 390)] {
    tab.resize(width, height)
    open_puzzle(tab, "Staircase")
    wait(1s)
    expect not tab.overflows_horizontally(css("html"))
    for part in [
      ".goal", ".counts", ".changes", ".countdown", "#trial", ".rosa .eye", ".mango .foot",
    ] {
      expect is_in_sight(tab, Screen { width, height }, css(":is(.puzzle, .stage) {part}"))
    }
  }
}

test "Monsoon stifles every bird, until a lower pivot and the fan earn its star" {
  tab = open_page()
  open_puzzle(tab, "Monsoon")
  run_trial(tab)
  expect counts(tab) == "1 1 1"
  expect verdict_of(tab) == "Not yet Rosa is 3 short. Mango is 3 short. Sunny is 3 short."
  expect text_at(tab, ".advice") == "Rosa The air is too damp for the head to cool."
  tab.click("Try again")
  slide_pivot(tab, "Rosa", "-3")
  for button in ["Mango", "Fan"] { tab.click(button) }
  run_trial(tab)
  expect counts(tab) == "4 8 4" and verdict_of(tab) == "Solved with 2 changes. That earns a star!"
}

test "random play from a puzzle breaks nothing" {
  set_time_limit(120s)
  tab = open_page()
  open_puzzle(tab, "Staircase")
  if each(false, true) { tab.click("Go") }
  tab.run_random_steps(40)
}
