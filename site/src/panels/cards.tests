// When a card gives a pace, and what pace it gives.
import test_tabs { wait }
import ../helpers {
  degrees, feet_x, mood, numbers_at, numbers_in, open_page, text_at, tilt, units, wetness,
}

with test_tabs

test "the four birds that are nodding when the page opens keep their paces" {
  tab = open_page()
  wait(30s)
  expect text_at(tab, ".mood")
    == "Sips every 7.1 s | Sips every 6.2 s | Dry, and needs a dunk | Sips every 8.0 s | Sips every 5.8 s"
}

test "a dunk wets the head, which cools and draws the liquid up, until the bird sips by itself" {
  tab = open_page()
  tab.click("Dunk")
  wait(1s)
  expect wetness(tab, "sunny") == "100% wet" and tilt(tab, "sunny") > 79.0
  wait(5s)
  expect degrees(tab, "sunny")[0] > 21.5 and degrees(tab, "sunny")[1] < 19.5
  expect units(tab, "sunny")[1] == 200.0 and tilt(tab, "sunny") < 30.0
  wait(20s)
  expect mood(tab, "sunny") == "Sips every 7.1 s"
}

test "the fan comes to a bird and doubles its pace, until it's turned off" {
  tab = open_page()
  tab.click("Rosa")
  tab.click("Fan")
  expect numbers_at(tab, ".fan", "transform")[0] == feet_x(tab, "rosa")
  wait(25s)
  expect numbers_in(mood(tab, "rosa"))[0] < 3.6 and mood(tab, "minty") == "Sips every 8.0 s"
  tab.click("Fan")
  wait(30s)
  expect mood(tab, "rosa") == "Sips every 7.1 s"
}

test "the fan speeds Skye up" {
  set_time_limit(120s)
  tab = open_page()
  for button in ["Skye", "Fan"] { tab.click(button) }
  wait(30s)
  expect mood(tab, "skye").starts_with("Sips every") and numbers_in(mood(tab, "skye"))[0] < 5.5
}

test "nods that missed give no pace and no First sip, until three in a row have sipped" {
  set_time_limit(120s)
  tab = open_page()
  tab.click("Dunk")
  wait(3s)
  tab.click("Stand back")
  wait(24s)
  tab.click("Stand back")
  for time in [1s, 11s] {
    wait(time)
    expect mood(tab, "sunny") == "Finding a rhythm"
      and text_at(tab, ".found strong") == "Just short"
  }

  wait(8s)
  expect mood(tab, "sunny") == "Sips every 7.1 s"
  expect text_at(tab, ".found strong") == "First sip | Just short"
}

test "a dunk counts as the first of three sips, and a pace stays on show through each bow" {
  set_time_limit(120s)
  tab = open_page()
  tab.click("Dunk")
  for tenth in 1..=600 {
    wait(100ms)
    expect mood(tab, "rosa") == "Sips every 7.1 s"
    if tenth == 160 {
      expect mood(tab, "sunny") == "Sips every 7.1 s"
        and text_at(tab, ".found strong") == "First sip"
    }
  }
}
