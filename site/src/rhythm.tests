// When a card gives a pace.
import test_tabs { wait }
import ./helpers { mood, open_page, text_at }

with test_tabs

test "nods that missed give no pace and no First sip, until three in a row have sipped" {
  set_time_limit(120s)
  tab = open_page()
  tab.click("Dunk")
  wait(3s)
  tab.click("Stand back")
  wait(24s)
  tab.click("Stand back")
  for time in [1s, 11s] {
    wait(time)
    expect mood(tab, "sunny") == "Finding a rhythm"
      and text_at(tab, ".found strong") == "Just short"
  }

  wait(8s)
  expect mood(tab, "sunny") == "Sips every 7.1 s"
  expect text_at(tab, ".found strong") == "First sip | Just short"
}

test "a dunk counts as the first of three sips, and a pace stays on show through each bow" {
  set_time_limit(120s)
  tab = open_page()
  tab.click("Dunk")
  for tenth in 1..=600 {
    wait(100ms)
    expect mood(tab, "rosa") == "Sips every 7.1 s"
    if tenth == 160 {
      expect mood(tab, "sunny") == "Sips every 7.1 s"
        and text_at(tab, ".found strong") == "First sip"
    }
  }
}
