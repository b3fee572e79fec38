// Getting up from a bow, or lying face down. Skye's pivot starts 3 down, which is the lowest that a
// bird can get up from.
import test_tabs { BrowserTab, css, wait }
import ./helpers { mood, open_page, tilt, units }

with test_tabs

fn open_at_skye() -> BrowserTab {
  tab = open_page()
  tab.click("Skye")
  tab
}

// Returns how many times Skye's beak went in. Each time, she has to have been up since the last.
fn watch_sips(tab: BrowserTab, seconds: Int) -> Int {
  var sips = 0, was_in = is_sipping(tab), has_risen = not was_in
  for _ in 0..5 * seconds {
    wait(200ms)
    expect mood(tab, "skye") != "Face down"
    is_in = is_sipping(tab)
    if is_in and not was_in {
      expect has_risen
      sips += 1
    }

    has_risen = not is_in and (has_risen or tilt(tab, "skye") < 45.0)
    was_in = is_in
  }

  sips
}

fn is_sipping(tab: BrowserTab) -> Bool { tab.count(css(".beak-ring.lit")) == 1 }

fn has_face_first(tab: BrowserTab) -> Bool { tab.texts(css(".found strong")).has("Face first") }

test "a fanned Skye gets up between sips" {
  set_time_limit(120s)
  tab = open_at_skye()
  tab.click("Fan")
  expect watch_sips(tab, 30) >= 6
  expect not has_face_first(tab)
}

test "a warmed Skye gets up between sips, and each has its dot" {
  set_time_limit(120s)
  tab = open_at_skye()
  tab.click("Warm")
  _ = watch_sips(tab, 20)
  sips = watch_sips(tab, 40)
  expect sips >= 8 and tab.count(css(".lane.skye .mark.sip")) == sips
  expect not has_face_first(tab)
}

test "Skye goes on sipping and getting up in dry air, with the fan and a finger on her" {
  set_time_limit(120s)
  tab = open_at_skye()
  tab.type("Humidity", "0")
  tab.click("Fan")
  tab.click("Warm")
  for _ in 0..6 {
    expect watch_sips(tab, 10) >= 2
    tab.type("Right cup", "100")
  }
}

test "with her pivot 4 down, Skye is left face down" {
  tab = open_at_skye()
  tab.type("Pivot", "-4")
  wait(15s)
  expect mood(tab, "skye") == "Face down" and units(tab, "skye")[0] == 1000.0
  expect has_face_first(tab)
}

test "a bird isn't called face down once its pivot is slid back up, or while it's getting up" {
  tab = open_at_skye()
  tab.type("Pivot", "-4")
  wait(15s)
  tab.type("Pivot", "-3")
  expect mood(tab, "skye") != "Face down"

  // She's far enough up by now to go on rising with the pivot back down.
  wait(500ms)
  tab.type("Pivot", "-4")
  expect mood(tab, "skye") != "Face down"
  wait(1s)
  expect tilt(tab, "skye") < 45.0
}
