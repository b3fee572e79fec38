import test_tabs { BrowserTab, css, wait }
import ../helpers { degrees, numbers_at, numbers_in, open_page, text_at, units }

with test_tabs

fn newest_point(tab: BrowserTab, line: Str) -> (F64, F64) {
  [.., x, y] = numbers_at(tab, line, "points") else panic("{line} has no points")
  (x, y)
}

test "the charts end at the readings on the cards" {
  tab = open_page()
  tab.click("Dunk")
  tab.click("Warm")
  tab.click("¼×")
  wait(10s)
  (x, y) = newest_point(tab, ".lane.sunny polyline")
  raised = 1000.0 - units(tab, "sunny")[0]

  // A sample is up to a fifth of a second old, in which time 34 units can climb.
  expect x == 200.0 and raised > 150.0 and 0.0 <= raised - (400.0 - y) <= 35.0
  expect (newest_point(tab, "polyline.belly").1 / -10.0 - degrees(tab, "sunny")[0]).abs() < 0.4
  expect (newest_point(tab, "polyline.head").1 / -10.0 - degrees(tab, "sunny")[1]).abs() < 0.4
  expect tab.texts(css(".scale span")) == ["28 °C", "22 °C", "16 °C"]
  tab.click("Minty")
  expect (newest_point(tab, "polyline.belly").1 / -10.0 - degrees(tab, "minty")[0]).abs() < 0.4
}

test "a sip and a miss are marked where they happened, and scroll away" {
  tab = open_page()
  tab.type("Humidity", "100")
  tab.click("Dunk")
  wait(10s)
  tab.click("Stand back")
  tab.click("Dunk")
  wait(10s)

  // There are five samples to a second, and each dunk took a moment to arrive.
  expect 100.0 <= numbers_at(tab, ".lane.sunny .mark.sip", "d")[0] <= 103.0
  expect 150.0 <= numbers_at(tab, ".lane.sunny .hole", "d")[0] <= 153.0
  wait(25s)
  expect tab.count(css(".lane.sunny .mark")) == 1 and tab.count(css(".lane.sunny .sip")) == 0
}

test "the lanes follow the seating, and an empty table says so" {
  tab = open_page()
  tab.click("Move left")
  expect tab.texts(css(".lane")) == ["Rosa", "Sunny", "Mango", "Minty", "Skye"]
  for _ in 0..5 { tab.click("Put away") }
  expect tab.is_visible("There are no birds to chart.")
  expect tab.is_visible("Set out a bird to see inside it.")
}

test "the close-up's lamps follow the cycle, and its sum is the card's" {
  tab = open_page()
  expect text_at(tab, "li.lit strong") == ""
  tab.click("Dunk")
  wait(1s)
  expect text_at(tab, "li.lit strong") == "Evaporate | Sip | Drain"
  wait(3s)
  expect text_at(tab, "li.lit strong") == "Evaporate | Climb"
  expect numbers_in(text_at(tab, ".sum")) == units(tab, "sunny") + [1000.0]
}
