// Dragging a bird by her legs. Close to their cups, the birds' feet are at 135, 435, 705, 1005,
// 1275 and 1575.
import test_tabs { BrowserTab, role }
import ./helpers { feet_x, open_page, open_puzzle, seating, text_at }

with test_tabs

fn point(tab: BrowserTab, x: Int) { tab.point_at(role(:img, "The table"), F64(x), 480.0) }

// Presses at the first place, and lets go at the last.
fn drag_legs(tab: BrowserTab, way: [Int]) {
  point(tab, way[0])
  tab.pointer_down()
  for x in way[1..] { point(tab, x) }
  tab.pointer_up()
}

// A way that stops in every seat that it passes.
fn slowly(from: Int, to: Int) -> List<Int> { List.filled_by(13, i => from + (to - from) * i / 12) }

fn order(tab: BrowserTab) -> Text { seating(tab).join(", ") }

fn open_staircase() -> BrowserTab {
  tab = open_page()
  open_puzzle(tab, "Staircase")
  tab
}

test "a bird that's dragged to the far seat trades with the one there, slowly or in jumps" {
  set_time_limit(120s)
  tab = open_staircase()
  drag_legs(tab, each<List<Int>>(slowly(135, 1575), [135, 615, 1095, 1575]))
  expect order(tab) == "Violet, Mango, Sunny, Minty, Skye, Rosa"
  expect text_at(tab, ".changes") == "2 changes, par 4"
}

test "a bird that's dragged there and part of the way back trades only where she's dropped" {
  set_time_limit(120s)
  tab = open_staircase()
  drag_legs(tab, slowly(135, 1575) + slowly(1575, 435))
  expect order(tab) == "Mango, Rosa, Sunny, Minty, Skye, Violet"
  expect text_at(tab, ".changes") == "2 changes, par 4"
}

test "a bird that's dragged to an empty seat leaves her own empty" {
  set_time_limit(120s)
  tab = open_page()
  drag_legs(tab, slowly(135, 1575))
  expect order(tab) == "Set out Violet, Mango, Sunny, Minty, Skye, Rosa"
}

test "a drop on the jar's seat moves nobody, and a bird that's traded with keeps her stance" {
  set_time_limit(120s)
  tab = open_staircase()
  for button in ["Sunny", "Jar"] { tab.click(button) }
  drag_legs(tab, slowly(135, 705))
  expect order(tab) == "Rosa, Mango, Sunny, Minty, Skye, Violet"
  expect text_at(tab, ".changes") == "1 change, par 4"
  for button in ["Minty", "Stand back"] { tab.click(button) }
  drag_legs(tab, slowly(135, 1005))
  expect order(tab) == "Minty, Mango, Sunny, Rosa, Skye, Violet" and feet_x(tab, "minty") == 85.0
  expect text_at(tab, ".changes") == "3 changes, par 4"
}
