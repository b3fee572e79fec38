import test_tabs { css, wait }
import ./helpers { open_page, text_at }

with test_tabs

test "a discovery is announced once, and is still in the notes after a reload" {
  tab = open_page()
  expect text_at(tab, ".tally") == "0 of 9 discovered"
  tab.click("Warm")
  wait(6s)
  expect tab.count(css(".toast"), showing: "Hand engine!") == 1
  tab.reload()
  expect text_at(tab, ".tally") == "1 of 9 discovered"
    and text_at(tab, ".found strong") == "Hand engine"
  tab.click("Warm")
  wait(6s)
  expect tab.count(css(".toast")) == 0
}

test "the notes work for this visit even if the browser won't save them" {
  tab = open_page()
  tab.set_storage_full(true)
  tab.click("Rosa")
  tab.type("Pivot", "-5")
  wait(12s)
  expect tab.count(css(".toast"), showing: "Face first!") == 1
  expect text_at(tab, ".tally") == "1 of 9 discovered"
}
