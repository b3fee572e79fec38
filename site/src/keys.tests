import test_tabs { css, wait }
import ./helpers { mood, open_page, text_at, tilt, wetness }

with test_tabs

test "each key does what the help says" {
  tab = open_page()
  tab.press("f")
  wait(400ms)
  expect tilt(tab, "sunny") > 20.0
  tab.press("d")
  wait(2s)
  expect wetness(tab, "sunny") != "0% wet"
  tab.press("w")
  expect mood(tab, "sunny") == "Warmed by a finger"
  tab.press("b")
  expect tab.attribute(css(".fan.on"), "transform") == "translate(705 56)"
  tab.press("]")
  tab.press("j")
  expect mood(tab, "minty") == "Under the jar"
  tab.press("p")
  expect tab.is_visible("Play")
}

test "a key that's held down acts once" {
  tab = open_page()
  tab.key_down("j")
  tab.key_repeat("j")
  tab.key_up("j")
  expect mood(tab, "sunny") == "Under the jar"
}

test "the selection goes round the ends, past the free seat" {
  tab = open_page()
  for _ in 0..3 { tab.press("[") }
  expect text_at(tab, ".selected button") == "Skye"
}

test "keys can't reach into the jar, and do nothing at an empty table" {
  tab = open_page()
  for key in ["j", "d", "w"] { tab.press(key) }
  wait(2s)
  expect wetness(tab, "sunny") == "0% wet" and mood(tab, "sunny") == "Under the jar"
  tab.press("j")
  for _ in 0..5 { tab.click("Put away") }
  for key in ["j", "d", "]", "b"] { tab.press(key) }
  expect tab.count(css(".jar")) == 0 and tab.count(css(".fan.on")) == 0
}

test "a dunk that the jar refuses doesn't end a pause" {
  tab = open_page()
  for key in ["j", "p", "d"] { tab.press(key) }
  expect tab.is_visible("Play")
}

test "with a covered bird selected, only the pause key ends a pause" {
  command = each(commands)
  tab = open_page()
  for key in ["j", "p"] { tab.press(key) }
  tab.press(command.keys)
  expect tab.is_visible("Pause") == (command.id == :pause)
}

test "the keyboard can hold a head short of the water, lean it back and let it go" {
  tab = open_page()
  for _ in 0..9 { tab.press(".") }
  wait(2s)
  expect 48.0 < tilt(tab, "sunny") < 49.0 and wetness(tab, "sunny") == "0% wet"
  for _ in 0..20 { tab.press(",") }
  wait(2s)
  expect -35.0 < tilt(tab, "sunny") < -34.0 and mood(tab, "sunny") == "In your hand"
  tab.press("l")
  expect mood(tab, "sunny") == "Dry, and needs a dunk"
}

test "the keyboard can put the fan between two birds" {
  tab = open_page()
  tab.press("b")
  tab.type("Fan position", "855")
  expect tab.attribute(css(".fan.on"), "transform") == "translate(855 56)"
}
