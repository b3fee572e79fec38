// What a puzzle locks, by every way that there is to try it.
import test_tabs { css, wait }
import ./helpers { mood, open_page, open_puzzle, text_at, tilt, wetness }
import ./picture { grab, middle_cup, point, sunny_belly, sunny_head, sunny_legs, sunny_pivot }

with test_tabs

test "while setting up, time stands still and the hand's tools, the cups and the air are locked" {
  tab = open_page()
  open_puzzle(tab, "Hurry up")
  wait(10s)
  for control in [
    "Dunk", "Flick", "Warm", "Towel", "Put away", "Humidity", "Left cup", "Middle cup", "Right cup",
  ] {
    expect tab.is_disabled(control)
  }

  for control in ["Fan", "Jar", "Pivot", "Move right", "Stand back", "Fan position"] {
    expect tab.is_enabled(control)
  }

  for key in ["d", "f", "w", "t", ".", ","] { tab.press(key) }
  wait(2s)
  expect wetness(tab, "rosa") == "0% wet"
    and tilt(tab, "rosa") == 3.0
    and mood(tab, "rosa") == "Dry"
  expect tab.count(css(".finger")) == 0 and text_at(tab, ".changes") == "0 changes, par 1"
  expect tab.texts(css(".cards button")) == ["Rosa"] and tab.count(css(".vacancy.locked")) == 5
}

test "while setting up, a head, a belly and a cup ignore the pointer, and the pivot and legs don't" {
  tab = open_page()
  open_puzzle(tab, "Last drops")
  for spot in [sunny_head, sunny_belly] {
    grab(tab, spot)
    point(tab, middle_cup)
    wait(1s)
    expect tab.count(css(".finger")) == 0 and tab.count(css(".gripping")) == 0
    tab.pointer_up()
  }

  tab.click(css(".cup-1 .bowl"))
  expect tab.value("Middle cup") == "58" and tilt(tab, "sunny") == 3.0
  expect tab.count(css(".stage .locked")) == 5
  for (spot, across, down) in [(sunny_pivot, 0.0, -25.0), (sunny_legs, -55.0, 0.0)] {
    grab(tab, spot)
    point(tab, spot.plus(across, down))
    tab.pointer_up()
  }

  expect tab.value("Pivot") == "2" and text_at(tab, ".changes") == "2 changes, par 2"
}

test "no card, advice or hint in a set-up asks for what's locked" {
  stands_back = each(false, true)
  asks = [
    "needs a dunk", "Push the beak", "fill", "Set out", "Drag my head", "Drag to tip", "Hold to",
  ]
  tab = open_page()
  if stands_back { tab.click("Stand back") }
  expect asks.count(ask => text_at(tab, ".cards, .advice, .stage").contains(ask)) >= 2
  open_puzzle(tab, "Last drops")
  if stands_back { tab.click("Stand back") }
  expect not asks.any(ask => text_at(tab, ".cards, .advice, .stage").contains(ask))
  expect tab.count(css(".coach")) == 0
}

test "the help covers puzzles, and in one it lists only the keys that aren't locked" {
  tab = open_page()
  tab.click("How to play")
  expect tab.has_text(css("dialog"), "Puzzles give you a goal")
    and tab.count(css("dialog dt")) == 12
  expect tab.has_text(css("dialog"), "Drag a head")
  tab.click("Back to the birds")
  open_puzzle(tab, "Monsoon")
  tab.click("How to play")
  expect tab.has_text(css("dialog"), "Before Go") and tab.count(css("dialog dt")) == 5
  expect not tab.has_text(css("dialog"), "Drag a head")
  for button in ["Back to the birds", "Go", "How to play"] { tab.click(button) }
  expect tab.count(css("dialog dt")) == 3
}
