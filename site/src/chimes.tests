import test_tabs { css, wait }
import ./helpers { open_page, open_with_only_sunny }

type SilentSpeaker {}

SilentSpeaker is Speaker {
  fn strike(self, _pitch: F64) {}
}

with test_tabs, Speaker = SilentSpeaker {}

fn heard() -> List<F64> { Speaker.strike.calls.map(call => call.args.pitch) }

test "nothing rings until the chimes are switched on, or after they're switched off" {
  tab = open_page()
  wait(8s)
  expect heard().is_empty()
  tab.click("Chimes")
  expect heard() == [523.25]
  tab.click("Chimes")
  wait(8s)
  expect heard() == [523.25]
}

test "a sip rings once however long it lasts, and a miss doesn't ring" {
  tab = open_with_only_sunny()
  tab.click("Chimes")
  tab.click("Stand back")
  tab.click("Dunk")
  wait(3s)
  expect heard().size == 1
  tab.click("Stand back")
  tab.click("Dunk")
  wait(3s)
  expect heard().size == 2
}

test "each bird rings its own note, once for each sip on its chart" {
  tab = open_page()
  tab.click("Chimes")
  tab.click("Dunk")
  tab.click("Set out Violet in seat 6")
  tab.click("Dunk")
  wait(40s)            // This is as long as the charts remember.
  rung = heard()[1..]  // The first note answered the switch.
  for (bird, note) in [
    ("rosa", 392.0), ("mango", 440.0), ("sunny", 523.25), ("minty", 587.33), ("skye", 659.25),
    ("violet", 783.99),
  ] {
    sips = tab.count(css(".lane.{bird} .mark.sip"))
    expect sips >= 4 and rung.count(it => it == note) == sips
  }
}

test "a hurried Skye has one splash and one chime for each dot" {
  tab = open_page()
  for button in ["Skye", each("Fan", "Warm"), "Chimes"] { tab.click(button) }
  var splashes = 0, was_splashing = tab.count(css(".skye .splash")) == 1
  for _ in 0..80 {
    wait(500ms)  // A splash lasts longer than this.
    is_splashing = tab.count(css(".skye .splash")) == 1
    if is_splashing and not was_splashing { splashes += 1 }
    was_splashing = is_splashing
  }

  dots = tab.count(css(".lane.skye .mark.sip"))
  expect dots >= 8 and splashes == dots and heard().count(it => it == 659.25) == dots
}

test "each sip of a trial rings once, and the table that waits is silent" {
  tab = open_page()
  helpers.open_puzzle(tab, "Hurry up")
  tab.click("Chimes")
  helpers.run_trial(tab)
  wait(5s)
  expect heard()[1..] == List.filled(9, 392.0)
}
