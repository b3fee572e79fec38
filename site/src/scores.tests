import test_tabs { BrowserTab, css, role, wait }
import ./helpers { counts, open_page, open_puzzle, run_trial, text_at }

with test_tabs

// What the list says of each puzzle.
fn listed(tab: BrowserTab) -> List<Text> {
  tab.click("Puzzles")
  records = tab.texts(css(".record"))
  tab.click("Back to the birds")
  records
}

fn try_in_step(tab: BrowserTab, mango_pivot: Str, fan_position: Str) {
  open_puzzle(tab, "In step")
  for button in ["Mango", "Fan"] { tab.click(button) }
  tab.type("Pivot", mango_pivot)
  tab.type("Fan position", fan_position)
  run_trial(tab)
}

test "the list keeps the fewest changes and the star, through a worse trial, a failure and a reload" {
  set_time_limit(120s)
  tab = open_page()
  tab.store(:local, "field-notes", `{"found":["face_first","stubborn"]}`)
  tab.reload()
  expect listed(tab) == [1, 2, 1, 2, 4].map(par => "Par {par} Unsolved")
  try_in_step(tab, "1", "435")
  expect counts(tab) == "16 17" and listed(tab)[2] == "Par 1 Unsolved"
  try_in_step(tab, "-3", "285")
  expect counts(tab) == "19 19" and listed(tab)[2] == "Par 1 Best: 2 changes"
  expect text_at(tab, ".verdict") == "Solved with 2 changes. For a star, do it with 1."
  try_in_step(tab, "1", "420")
  expect counts(tab) == "17 17" and listed(tab)[2] == "Par 1 Best: 1 change Star"
  try_in_step(tab, "-3", "285")
  try_in_step(tab, "1", "435")
  notes = tab.texts(css(".found strong"))
  tab.reload()
  expect listed(tab)[1..4] == ["Par 2 Unsolved", "Par 1 Best: 1 change Star", "Par 2 Unsolved"]
  expect tab.texts(css(".found strong")) == notes
  expect notes.has("Face first") and notes.has("Too proud to bow")
}

test "a trial that's stopped or left earns nothing, though it has sips enough" {
  tab = open_page()
  open_puzzle(tab, "Hurry up")
  for button in ["Fan", "4×", "Go"] { tab.click(button) }
  wait(14s)
  expect counts(tab) == "18"
  tab.click(each("Stop", "Leave"))
  wait(2s)
  expect listed(tab)[0] == "Par 1 Unsolved"
}

test "a star lasts for this visit even if the browser won't save it" {
  tab = open_page()
  tab.set_storage_full(true)
  open_puzzle(tab, "Hurry up")
  tab.click("Fan")
  run_trial(tab)
  expect listed(tab)[0] == "Par 1 Best: 1 change Star"
}

test "a worse solution in another tab takes nothing away" {
  (first, second) = (open_page(), open_page())
  try_in_step(first, "1", "420")
  try_in_step(second, "-3", "285")
  expect counts(second) == "19 19"
  first.reload()
  expect listed(first)[2] == "Par 1 Best: 1 change Star"
}
