// Putting another table in sight, by opening a puzzle, leaving one or a reset.
import test_tabs { BrowserTab, css, role, wait }
import ./helpers { feet_x, mood, open_page, open_puzzle, seating, text_at, tilt, wetness }
import ./picture { Point, fan_hub, grab, point, sunny_belly, sunny_head, sunny_pivot }

with test_tabs

// The picture, the cards, the charts and the room's sliders.
fn readings(tab: BrowserTab) -> List<Text> {
  var all =
    [text_at(tab, ".cards"), text_at(tab, ".selected button"), text_at(tab, ".jar text")].list()
  for name in tab.texts(css(".lane span")) {
    bird = name.lower_ascii()
    all.push(tab.attribute(css(".lane.{bird} polyline"), "points") else panic("no line"))
    all.push("{tilt(tab, bird)} {feet_x(tab, bird)} {tab.count(css(".lane.{bird} .mark"))}")
  }

  all + ["Humidity", "Left cup", "Middle cup", "Right cup", "Fan position"].map(it => tab.value(it))
}

test "the list offers the five puzzles, and each opens at its own table" {
  tab = open_page()
  tab.click("Puzzles")
  expect tab.texts(css(".puzzles button"))
    == ["Hurry up", "Last drops", "In step", "Monsoon", "Staircase"]
  tab.click("In step")
  expect tab.texts(css(".bird-card button")) == ["Rosa", "Mango"]
  expect text_at(tab, ".puzzle .goal") == "Equal sips, at least 15 each"
  expect text_at(tab, ".notch") == "3 down" and tab.count(css(".mark")) == 0
  open_puzzle(tab, "Monsoon")
  expect tab.value("Humidity") == "80" and text_at(tab, ".changes") == "0 changes, par 2"
}

test "the page counts the changes, and takes away those that are undone" {
  tab = open_page()
  open_puzzle(tab, "Staircase")
  tab.click("Move right")
  expect text_at(tab, ".changes") == "2 changes, par 4"
  tab.click("Stand back")
  expect text_at(tab, ".changes") == "2 changes, par 4"
  for notch in ["1", "3"] { tab.type("Pivot", notch) }
  expect text_at(tab, ".changes") == "3 changes, par 4"
  tab.type("Pivot", "0")
  for button in ["Stand back", "Move left"] { tab.click(button) }
  expect text_at(tab, ".changes") == "0 changes, par 4"
  tab.type("Fan position", "300")
  expect text_at(tab, ".changes") == "0 changes, par 4" and tab.value("Fan position") == "300"
  tab.click("Jar")
  expect text_at(tab, ".changes") == "1 change, par 4"
}

test "a reset brings back the opening table, and keeps the field notes" {
  tab = open_page()
  tab.click("Warm")
  wait(6s)
  tab.click("Put away")
  tab.type("Humidity", "95")
  tab.click("How to play")
  tab.click("Reset the table")
  expect seating(tab)[2] == "Sunny" and wetness(tab, "sunny") == "0% wet"
  expect tab.value("Humidity") == "40" and text_at(tab, ".tally") == "1 of 9 discovered"
}

test "a reset brings back the opening charts, at the usual speed" {
  tab = open_page()
  tab.click("Dunk")
  tab.click("4×")
  wait(1s)
  expect tab.count(css(".lane.sunny .mark")) == 1
  tab.click("How to play")
  tab.click("Reset the table")
  expect tab.count(css(".lane.sunny .mark")) == 0 and tab.attribute("1×", "aria-pressed") == "true"
}

test "a reset in a puzzle goes back to that puzzle's table" {
  tab = open_page()
  open_puzzle(tab, "In step")
  given = readings(tab)
  for button in ["Fan", "Move right", "Mango", "Jar", "How to play"] { tab.click(button) }
  tab.click(role(:button, "Reset the table"))
  expect readings(tab) == given and text_at(tab, ".changes") == "0 changes, par 1"
}

test "a puzzle opens at the player's speed, and a reset in its trial goes back to 1× and no verdict" {
  tab = open_page()
  for button in ["4×", "Skye", "Fan"] { tab.click(button) }
  open_puzzle(tab, "Monsoon")
  expect tab.attribute("4×", "aria-pressed") == "true"
    and text_at(tab, ".selected button") == "Rosa"
  expect tab.count(css(".fan.on")) == 0 and tab.value("Fan position") == "855"
  for button in ["Fan", "Go"] { tab.click(button) }
  wait(5s)
  tab.click("How to play")
  tab.click(role(:button, "Reset the table"))
  wait(20s)
  expect tab.attribute("1×", "aria-pressed") == "true" and text_at(tab, ".countdown") == "60 s"
  expect helpers.counts(tab) == "0 0 0" and text_at(tab, ".changes") == "0 changes, par 2"
  expect tab.is_enabled("Go") and text_at(tab, ".verdict") == ""
}

test "no time passes on the player's table while it waits, and it runs on afterward" {
  tab = open_page()
  tab.click("Dunk")
  wait(2s)
  before = readings(tab)
  open_puzzle(tab, "Staircase")
  for button in ["Fan", "Jar", "4×", "Pause"] { tab.click(button) }
  wait(10s)
  tab.click("Leave")
  expect readings(tab) == before and tab.attribute("1×", "aria-pressed") == "true"
  wait(1s)
  expect readings(tab) != before and tab.count(css(".puzzle")) == 0
}

test "a reload in a puzzle opens the usual table" {
  tab = open_page()
  open_puzzle(tab, "Hurry up")
  tab.reload()
  expect seating(tab) == ["Rosa", "Mango", "Sunny", "Minty", "Skye", "Set out Violet"]
}

test "a finger that's on a belly as a puzzle opens isn't left there" {
  tab = open_page()
  grab(tab, sunny_belly)
  expect mood(tab, "sunny") == "Warmed by a finger"
  for button in ["Puzzles", "Staircase"] { tab.press_in(button, "enter") }
  tab.pointer_up()
  tab.click("Leave")
  expect mood(tab, "sunny") == "Dry, and needs a dunk"
}

test "a press that began in a puzzle doesn't reach the player's table" {
  set_time_limit(120s)
  middle_water = Point { x: 855.0, y: 350.0 }
  (spot, drag) = each((sunny_head, 0.0), (sunny_pivot, 30.0), (fan_hub, 30.0), (middle_water, 0.0))
  tab = open_page()
  tab.click("Pause")
  before = readings(tab)
  open_puzzle(tab, "Staircase")
  grab(tab, spot)
  tab.press_in("Leave", "enter")
  point(tab, spot.plus(-drag, -drag))
  tab.pointer_up()
  expect readings(tab) == before and tab.is_visible("Play")
}

test "a slider that's being dragged as a puzzle is left doesn't change the player's table" {
  slider = each("Pivot", "Fan position")
  tab = open_page()
  tab.resize(1400, 1000)
  before = tab.value(slider)
  open_puzzle(tab, "Staircase")
  tab.point_at(slider, 20.0, 8.0)
  tab.pointer_down()
  expect tab.value(slider) != before
  tab.press_in("Leave", "enter")
  tab.point_at(slider, 100.0, 8.0)
  tab.pointer_up()
  expect tab.value(slider) == before
}

test "a phone comes back to the cup that it was at, even if that has no birds" {
  birds_put_away = each(1, 5)
  tab = open_page()
  tab.click("Skye")
  for _ in 0..birds_put_away { tab.click("Put away") }
  tab.resize(390, 800)
  if birds_put_away == 1 { tab.click("See the right cup") }
  before = tab.attribute(css(".stage"), "class")
  open_puzzle(tab, "Hurry up")
  wait(1s)
  expect tab.texts(css(".bird-card button")) == ["Rosa"]
  tab.click("Leave")
  wait(1s)
  expect tab.attribute(css(".stage"), "class") == before and tab.count(css(".at-cup-0")) == 0
}

test "the player's table comes back as it was, and plays on as if it had never been left" {
  set_time_limit(120s)
  var played_on = List<List<Text>>()
  for leaves in [false, true] {
    tab = open_page()
    for button in ["Dunk", "Minty", "Jar", "¼×"] { tab.click(button) }
    tab.type("Humidity", "55")

    // At this rate, the last frame leaves part of a tick over.
    tab.set_frame_rate(16)
    wait(1s)
    for button in ["4×", "Pause"] { tab.click(button) }
    before = readings(tab)
    if leaves {
      open_puzzle(tab, "Monsoon")
      tab.click("Go")
      wait(1s)
      expect helpers.counts(tab) == "1 1 1"
      tab.click("1×")
      wait(1s)
      open_puzzle(tab, "Hurry up")
      tab.click("How to play")
      tab.click(role(:button, "Reset the table"))
      tab.click("Leave")
    }

    expect readings(tab) == before and mood(tab, "minty") == "Under the jar"
    expect text_at(tab, ".selected button") == "Minty"
    expect tab.attribute("4×", "aria-pressed") == "true"
    tab.click("Play")
    wait(3s)
    played_on.push(readings(tab))
    expect readings(tab) != before
    tab.close()
  }

  expect played_on[0] == played_on[1]
}

test "Warm and a hold by key wait with the player's table, and are still on when it comes back" {
  tab = open_page()
  for button in ["Rosa", "Warm", "Sunny"] { tab.click(button) }
  for _ in 0..4 { tab.press(",") }
  wait(1s)
  expect tab.count(css(".stage .finger")) == 2
  open_puzzle(tab, "Staircase")
  expect tab.count(css(".finger")) == 0
  wait(10s)
  tab.click("Leave")
  wait(2s)
  expect mood(tab, "rosa") == "Warmed by a finger" and mood(tab, "sunny") == "In your hand"
  expect -17.0 < tilt(tab, "sunny") < -16.0
  tab.press("l")
  expect mood(tab, "sunny") == "Dry, and needs a dunk"
}

test "picking the open puzzle again starts it afresh, and one Leave brings the player's table back" {
  tab = open_page()
  open_puzzle(tab, "Hurry up")
  tab.click("Fan")
  tab.type("Pivot", "2")
  expect text_at(tab, ".changes") == "2 changes, par 1"
  open_puzzle(tab, "Hurry up")
  expect text_at(tab, ".changes") == "0 changes, par 1"
  tab.click("Leave")
  expect seating(tab) == ["Rosa", "Mango", "Sunny", "Minty", "Skye", "Set out Violet"]
  expect text_at(tab, ".selected button") == "Sunny"
}
