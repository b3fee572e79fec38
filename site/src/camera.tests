import test_tabs { BrowserTab, css, wait }
import ./helpers { open_page, seating, text_at }
import ./picture { Point, grab, point, sunny_legs }

with test_tabs

fn open_phone() -> BrowserTab {
  tab = open_page()
  tab.resize(390, 800)
  tab
}

test "a phone shows one cup's birds at a time, and nothing spills over" {
  tab = open_phone()
  expect seating(tab) == ["Sunny", "Minty"] and not tab.overflows_horizontally(css("html"))
  tab.click("See the right cup")
  expect seating(tab) == ["Skye", "Set out Violet"] and text_at(tab, ".advice strong") == "Skye"
}

test "a phone follows a bird to another cup" {
  tab = open_phone()
  tab.click("Move left")
  wait(1s)
  expect seating(tab) == ["Rosa", "Sunny"]
}

test "a phone's picture holds still until a bird that's dragged to another cup is let go" {
  tab = open_phone()
  grab(tab, sunny_legs)
  point(tab, Point { x: 572.0, y: 480.0 })
  wait(1s)
  expect seating(tab) == ["Mango", "Minty"]
  tab.pointer_up()
  wait(1s)
  expect seating(tab) == ["Rosa", "Sunny"]
}

// A phone that's turned to the right cup, which has no birds, while Sunny is still selected.
fn open_at_empty_cup() -> BrowserTab {
  tab = open_phone()
  for button in ["See the right cup", "Put away", "See the middle cup", "See the right cup"] {
    tab.click(button)
  }

  expect seating(tab) == ["Set out Skye", "Set out Skye"]
  tab
}

test "a phone that's at an empty cup turns back to the bird that's dunked" {
  tab = open_at_empty_cup()
  tab.click("Dunk")
  wait(1s)
  expect seating(tab) == ["Sunny", "Minty"]
}

test "a phone stays at an empty cup when the fan is tapped there" {
  tab = open_phone()
  for button in ["See the right cup", "Fan", "Put away", "See the right cup"] { tab.click(button) }
  wait(1s)
  tab.click(css(".grip-fan"))
  wait(1s)
  expect tab.count(css(".fan.on")) == 0 and seating(tab) == ["Set out Skye", "Set out Skye"]
}

test "whichever tool is used on a phone, the selected bird is in sight afterward" {
  buttons = each<List<Text>>(
    ["Dunk"],
    ["Flick"],
    ["Warm"],
    ["Towel"],
    ["Fan"],
    ["Jar"],
    ["Move left"],
    ["Move right"],
    ["Stand back"],
    ["Put away"],
    ["Jar", "See the right cup", "Jar"],
    ["How to play", "Reset the table"],
  )
  tab = open_at_empty_cup()
  for button in buttons { tab.click(button) }
  wait(1s)
  expect seating(tab).has(text_at(tab, ".advice strong"))
}
