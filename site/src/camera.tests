import test_tabs { BrowserTab, css, wait }
import ./helpers { open_page, seating, text_at }

with test_tabs

fn open_phone() -> BrowserTab {
  tab = open_page()
  tab.resize(390, 800)
  tab
}

test "a phone shows one cup's birds at a time, and nothing spills over" {
  tab = open_phone()
  expect seating(tab) == ["Sunny", "Minty"] and not tab.overflows_horizontally(css("html"))
  tab.click("See the right cup")
  expect seating(tab) == ["Skye", "Set out Violet"] and text_at(tab, ".advice strong") == "Skye"
}

test "a phone follows a bird to another cup" {
  tab = open_phone()
  tab.click("Move left")
  wait(1s)
  expect seating(tab) == ["Rosa", "Sunny"]
}
