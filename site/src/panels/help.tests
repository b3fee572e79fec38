import test_tabs { BrowserTab, css }
import ../helpers { Screen, is_in_sight, open_page, open_puzzle }

with test_tabs

fn open_help(tab: BrowserTab, screen: Screen) {
  tab.resize(screen.width, screen.height)
  tab.click("How to play")
  expect is_in_sight(tab, screen, css("dialog h2"))
}

test "the help opens at its title and scrolls to its end, and Enter resets nothing" {
  set_time_limit(120s)
  (width, height) = each((1366, 657), (1440, 789), (740, 360), (320, 568))
  screen = Screen { width, height }
  tab = open_page()
  tab.click("Put away")
  open_help(tab, screen)
  expect is_in_sight(tab, screen, css("dialog p", showing: "Dunk a bird once"))
  tab.scroll_by(css("dialog"), 0.0, 2000.0)
  expect is_in_sight(tab, screen, "Back to the birds")
  tab.press("enter")
  expect tab.count(css("dialog")) == 0 and tab.count(css(".stage .sunny")) == 0
}

test "the help opens at its title in a puzzle too, and Escape closes it" {
  set_time_limit(120s)
  (width, height) = each((320, 568), (740, 360))
  tab = open_page()
  open_puzzle(tab, "Hurry up")
  open_help(tab, Screen { width, height })
  tab.press("escape")
  expect tab.count(css("dialog")) == 0 and tab.is_focused("How to play")
}
