import test_tabs { BrowserTab, css, role, wait }
import ./helpers { open_page, seating, text_at }

with test_tabs

fn open_phone() -> BrowserTab {
  tab = open_page()
  tab.resize(390, 800)
  tab
}

test "a phone shows one cup's birds at a time, and nothing spills over" {
  tab = open_phone()
  expect seating(tab) == ["Sunny", "Minty"] and not tab.overflows_horizontally(css("html"))
  tab.click("See the right cup")
  expect seating(tab) == ["Skye", "Set out Violet"] and text_at(tab, ".advice strong") == "Skye"
}

test "a phone follows a bird to another cup" {
  tab = open_phone()
  tab.click("Move left")
  wait(1s)
  expect seating(tab) == ["Rosa", "Sunny"]
}

test "a phone's picture holds still until a bird that's dragged to another cup is let go" {
  tab = open_phone()
  table = role(:img, "The table")
  tab.point_at(table, 715.0, 480.0)
  tab.pointer_down()
  tab.point_at(table, 572.0, 480.0)
  wait(1s)
  expect seating(tab) == ["Mango", "Minty"]
  tab.pointer_up()
  wait(1s)
  expect seating(tab) == ["Rosa", "Sunny"]
}
