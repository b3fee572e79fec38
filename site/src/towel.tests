// The towel on the page, from the press to the fresh start.
import test_tabs { BrowserTab, css, wait }
import ./helpers { counts, mood, open_page, open_puzzle, text_at, tilt, units, wetness }

with test_tabs

fn towels(tab: BrowserTab) -> Int { tab.count(css(".stage .towel")) }

// Whether a bird is upright, with the numbers of one that has just been set out.
fn is_fresh(tab: BrowserTab, bird: Str) -> Bool {
  card = text_at(tab, ".bird-card.{bird} :is(.wetness, dl)")
  card == "0% wet | Belly 1000 22.0 °C Neck 0 Head 0 22.0 °C" and 0.0 < tilt(tab, bird) < 8.0
}

fn soak_sunny(tab: BrowserTab) {
  tab.type("Humidity", "100")
  tab.click("Dunk")
  wait(10s)
  expect wetness(tab, "sunny") == "100% wet"
}

test "a soaked bird is toweled dry, stays so under the fan, and starts again with a dunk" {
  set_time_limit(120s)
  tab = open_page()
  soak_sunny(tab)
  expect mood(tab, "sunny") == "Stifled by damp air" and towels(tab) == 0
  tab.click("Towel")
  expect mood(tab, "sunny") == "Being toweled" and tab.is_visible(css(".stage .sunny .towel"))
  expect tab.count(css(".finger")) == 0
  wait(5s)
  expect towels(tab) == 0
    and mood(tab, "sunny") == "Dry, and needs a dunk"
    and is_fresh(tab, "sunny")
  expect tab.count(css(".lane.sunny .mark.sip")) == 1 and tab.value("Humidity") == "100"
  tab.type("Humidity", "40")
  tab.click("Fan")
  for _ in 0..60 {
    wait(1s)
    expect is_fresh(tab, "sunny")
  }

  for button in ["Fan", "Dunk"] { tab.click(button) }
  wait(40s)
  expect mood(tab, "sunny") == "Sips every 7.1 s"
}

test "a bird that's face down is stood up, keeps her pivot, and stays up" {
  set_time_limit(120s)
  tab = open_page()
  tab.type("Pivot", "-5")
  soak_sunny(tab)
  expect mood(tab, "sunny") == "Face down"
  tab.press("t")
  for pause in [5s, 1m] {
    wait(pause)
    expect is_fresh(tab, "sunny") and text_at(tab, ".notch") == "5 down"
  }
}

test "the towel starts a paused table and ends a hold, and the other birds sip on" {
  tab = open_page()
  for key in [",", ",", ",", ",", "p"] { tab.press(key) }
  expect mood(tab, "sunny") == "In your hand" and tab.is_visible("Play")
  tab.press("t")
  expect tab.is_visible("Pause")
  wait(5s)
  expect is_fresh(tab, "sunny") and tab.count(css(".finger")) == 0
  expect tab.texts(css(".mood")) == [
    "Sips every 7.1 s",
    "Sips every 6.2 s",
    "Dry, and needs a dunk",
    "Sips every 8.0 s",
    "Sips every 5.8 s",
  ]
}

test "the jar locks the towel, and a dunk stops it" {
  tab = open_page()
  soak_sunny(tab)
  tab.click("Jar")
  expect tab.is_disabled("Towel")
  tab.press("t")
  wait(10s)
  expect wetness(tab, "sunny") == "100% wet"
  for button in ["Jar", "Towel"] { tab.click(button) }
  expect towels(tab) == 1
  tab.click("Dunk")
  wait(10s)
  expect wetness(tab, "sunny") == "100% wet" and towels(tab) == 0
}

test "two birds can be toweled at once" {
  tab = open_page()
  soak_sunny(tab)
  for button in ["Set out Violet in seat 6", "Dunk"] { tab.click(button) }
  wait(10s)
  expect wetness(tab, "violet") == "100% wet"
  for button in ["Towel", "Sunny", "Towel", "Towel"] { tab.click(button) }
  expect towels(tab) == 2
  wait(5s)
  expect is_fresh(tab, "sunny") and is_fresh(tab, "violet")
}

test "a puzzle locks the towel, and one that's at work waits with the player's table" {
  set_time_limit(120s)
  tab = open_page()
  soak_sunny(tab)
  tab.click("Towel")
  wait(each(0s, 1s))
  card = text_at(tab, ".bird-card.sunny")
  open_puzzle(tab, "Hurry up")
  for button in ["4×", "Go"] {
    tab.click(button)
    tab.press("t")
    expect tab.is_disabled("Towel") and towels(tab) == 0
  }

  wait(16s)
  expect counts(tab) == "9"
  tab.click("Leave")
  expect text_at(tab, ".bird-card.sunny") == card and towels(tab) == 1
  wait(5s)
  expect is_fresh(tab, "sunny")
}

test "the towel ends Warm, and bows a bird whose liquid has climbed, which is a sip" {
  tab = open_page()
  tab.click("Warm")
  wait(2s)
  tab.click("Towel")
  expect tab.attribute("Warm", "aria-pressed") == "false" and tab.count(css(".finger")) == 0
  wait(500ms)
  expect tilt(tab, "sunny") > 79.0 and mood(tab, "sunny") == "Being toweled"
  wait(4500ms)
  expect is_fresh(tab, "sunny") and tab.count(css(".lane.sunny .mark.sip")) == 1
  expect text_at(tab, ".tally") == "0 of 9 discovered"
}

test "on any phone, Towel is in a row with Dunk, Flick and Warm, and its label is whole" {
  set_time_limit(120s)
  tab = open_page()
  for width in [320, 360, 390, 415, 416, 430, 639] {
    tab.resize(width, 700)
    var left = 0.0
    for label in ["Dunk", "Flick", "Warm", "Towel"] {
      box = tab.bounding_box(label)
      expect box.y == tab.bounding_box("Dunk").y and left < box.x and box.width > 44.0
      expect not tab.overflows_horizontally(label)
      left = box.x + box.width
    }

    expect left < F64(width) and not tab.overflows_horizontally(css("html"))
  }
}

test "the help covers the towel and its key, but not in a puzzle, where it's locked" {
  tab = open_page()
  tab.click("How to play")
  expect tab.has_text(css("dialog"), "Press Towel for a fresh start")
  expect tab.has_text(css("dialog dl"), "Towel, for a fresh start")
  tab.click("Back to the birds")
  open_puzzle(tab, "Hurry up")
  tab.click("How to play")
  expect not tab.has_text(css("dialog"), "Towel")
}

fn is_dry_and_drained(tab: BrowserTab, bird: Str) -> Bool {
  wetness(tab, bird) == "0% wet" and units(tab, bird)[0] == 1000.0
}

test "the towel goes on when the fan, the air and a cup change, and the jar is lifted off another" {
  tab = open_page()
  tab.type("Humidity", "100")
  for button in ["Rosa", "Jar", "Sunny", "Dunk"] { tab.click(button) }
  wait(10s)
  tab.click("Towel")
  wait(500ms)
  tab.click("Fan")
  tab.type("Humidity", "70")
  tab.type("Middle cup", "80")
  tab.click(css(".jar"))
  expect tab.count(css(".jar")) == 0 and tab.count(css(".fan.on")) == 1
  expect mood(tab, "sunny") == "Being toweled"
  wait(5s)
  expect mood(tab, "sunny") == "Dry, and needs a dunk" and is_dry_and_drained(tab, "sunny")
}

test "a toweled bird that stands back, or whose pivot is too high, has a card that says so" {
  tab = open_page()
  for button in ["Rosa", "Stand back", "Towel", "Minty"] { tab.click(button) }
  tab.type("Pivot", "5")
  tab.click("Towel")
  wait(5s)
  expect is_dry_and_drained(tab, "rosa") and mood(tab, "rosa") == "Can't reach the water"
  expect is_dry_and_drained(tab, "minty") and mood(tab, "minty") == "Too steady to tip"
}

test "the towel waits through a pause, and a second press ends the pause" {
  tab = open_page()
  tab.click("Rosa")
  tab.press("t")
  wait(1s)
  tab.click("Pause")
  wait(10s)
  expect mood(tab, "rosa") == "Being toweled" and tab.is_visible("Play")
  tab.press("t")
  expect tab.is_visible("Pause")
  wait(3s)
  expect mood(tab, "rosa") == "Dry, and needs a dunk"
}

test "the hint about a first dunk doesn't return after a towel, but does after a reset" {
  hint = "Drag my head into the cup"
  tab = open_page()
  expect tab.is_visible(hint)
  tab.click("Dunk")
  wait(3s)
  tab.click("Towel")
  wait(5s)
  expect mood(tab, "sunny") == "Dry, and needs a dunk" and not tab.is_visible(hint)
  for button in ["How to play", "Reset the table"] { tab.click(button) }
  expect tab.is_visible(hint)
}
