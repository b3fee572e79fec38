// Dragging a bird by her legs. Close to their cups, the birds' feet are at 135, 435, 705, 1005,
// 1275 and 1575.
import random
import test_tabs { BrowserTab }
import ./helpers { feet_x, open_page, open_puzzle, seating, text_at }
import ./picture { Point, grab, land_finger, point, slide_finger, sunny_legs }

with test_tabs

fn legs_at(x: Int) -> Point { Point { x: F64(x), y: sunny_legs.y } }

// Presses at the first place, and lets go at the last.
fn drag_legs(tab: BrowserTab, way: [Int]) {
  grab(tab, legs_at(way[0]))
  for x in way[1..] { point(tab, legs_at(x)) }
  tab.pointer_up()
}

// A way that stops in every seat that it passes.
fn slowly(from: Int, to: Int) -> List<Int> { List.filled_by(13, i => from + (to - from) * i / 12) }

fn order(tab: BrowserTab) -> Text { seating(tab).join(", ") }

fn open_staircase() -> BrowserTab {
  tab = open_page()
  open_puzzle(tab, "Staircase")
  tab
}

test "a bird that's dragged to the far seat trades with the one there, slowly or in jumps" {
  set_time_limit(120s)
  tab = open_staircase()
  drag_legs(tab, each<List<Int>>(slowly(135, 1575), [135, 615, 1095, 1575]))
  expect order(tab) == "Violet, Mango, Sunny, Minty, Skye, Rosa"
  expect text_at(tab, ".changes") == "2 changes, par 4"
}

test "a bird that's dragged there and part of the way back trades only where she's dropped" {
  set_time_limit(120s)
  tab = open_staircase()
  drag_legs(tab, slowly(135, 1575) + slowly(1575, 435))
  expect order(tab) == "Mango, Rosa, Sunny, Minty, Skye, Violet"
  expect text_at(tab, ".changes") == "2 changes, par 4"
}

test "a bird that's dragged to an empty seat leaves her own empty" {
  set_time_limit(120s)
  tab = open_page()
  drag_legs(tab, slowly(135, 1575))
  expect order(tab) == "Set out Violet, Mango, Sunny, Minty, Skye, Rosa"
}

test "a drop on the jar's seat moves nobody, and a bird that's traded with keeps her stance" {
  set_time_limit(120s)
  tab = open_staircase()
  for button in ["Sunny", "Jar"] { tab.click(button) }
  drag_legs(tab, slowly(135, 705))
  expect order(tab) == "Rosa, Mango, Sunny, Minty, Skye, Violet"
  expect text_at(tab, ".changes") == "1 change, par 4"
  for button in ["Minty", "Stand back"] { tab.click(button) }
  drag_legs(tab, slowly(135, 1005))
  expect order(tab) == "Minty, Mango, Sunny, Rosa, Skye, Violet" and feet_x(tab, "minty") == 85.0
  expect text_at(tab, ".changes") == "3 changes, par 4"
}

// Each seat's two places to stand, close and then back.
const places = [[135, 85], [435, 485], [705, 655], [1005, 1055], [1275, 1225], [1575, 1625]]
const birds: List<Text> = ["Rosa", "Mango", "Sunny", "Minty", "Skye"]

data Place { seat: Int, stance: Int }

fn Place.x(self) -> Int { places[@seat][@stance] }
fn draw_place(edit rng: random.Rng) -> Place { Place { seat: rng.below(6), stance: rng.below(2) } }

// Where the birds should be once one has been dropped. She trades seats with any bird that's there,
// who keeps her own stance, and a drop on the jar's seat moves nobody.
fn after_drop(before: [Place], bird: Int, to: Place, covered: Int) -> List<Place> {
  if before[covered].seat == to.seat { return before.list() }
  var after =
    before.map(it => if it.seat == to.seat { Place { ..it, seat: before[bird].seat } } else { it })
  after[bird] = to
  after
}

test "whatever way a drag takes, the birds are where the place that it has got to puts them" {
  set_time_limit(120s)
  var rng = random.new(each(0..4))
  var model = List.filled_by(birds.size, seat => Place { seat, stance: 0 })
  covered = rng.below(birds.size)
  tab = open_page()
  for button in ["Pause", birds[covered], "Jar"] { tab.click(button) }
  for _ in 0..4 {
    bird = (covered + 1 + rng.below(birds.size - 1)) % birds.size

    // The jar may be in front of one side of her legs.
    grip = if model[bird].seat % 2 == 0 { 30 } else { -30 }
    grab(tab, legs_at(model[bird].x() + grip))
    way = List.filled_by(1 + rng.below(5), _ => draw_place(edit rng))
    for place in way { point(tab, legs_at(place.x() + grip)) }
    model = after_drop(model, bird, way[way.size - 1], covered)
    expect feet_x(tab, birds[bird].lower_ascii()) == F64(model[bird].x())
    tab.pointer_up()
    expect birds.map(it => feet_x(tab, it.lower_ascii())) == model.map(it => F64(it.x()))
  }
}

test "two fingers that drag two birds across each other make just two trades" {
  set_time_limit(120s)
  tab = open_staircase()
  land_finger(tab, legs_at(135), finger: 1)
  land_finger(tab, legs_at(1575), finger: 2)
  for (finger, x) in [(1, 1275), (2, 435), (1, 1005), (2, 705)] {
    slide_finger(tab, legs_at(x), finger: finger)
  }

  for finger in each([1, 2], [2, 1]) { tab.finger_up(finger: finger) }
  expect order(tab) == "Minty, Mango, Violet, Rosa, Skye, Sunny"
}

test "a bird that's covered while she's making way goes back to her own seat" {
  set_time_limit(120s)
  tab = open_staircase()
  grab(tab, legs_at(135))
  point(tab, legs_at(435))
  for key in ["[", "j"] { tab.press(key) }
  point(tab, legs_at(1005))
  tab.pointer_up()
  expect order(tab) == "Minty, Mango, Sunny, Rosa, Skye, Violet"
  expect helpers.mood(tab, "mango") == "Under the jar"
}

fn expect_rosa_traded_with_minty(tab: BrowserTab) {
  expect order(tab) == "Minty, Mango, Sunny, Rosa, Skye, Violet"
  expect text_at(tab, ".changes") == "2 changes, par 4"
}

test "a drag that the browser cancels drops the bird where she is" {
  set_time_limit(120s)
  tab = open_staircase()
  land_finger(tab, legs_at(135))
  slide_finger(tab, legs_at(1005))
  tab.cancel_touch()
  expect_rosa_traded_with_minty(tab)
}

test "Go drops a bird that's being dragged, and the rest of that drag moves nobody" {
  set_time_limit(120s)
  tab = open_staircase()
  grab(tab, legs_at(135))
  point(tab, legs_at(1005))
  tab.press_in("Go", "enter")
  point(tab, legs_at(1575))
  tab.pointer_up()
  expect_rosa_traded_with_minty(tab)
  tab.click("Stop")
  expect_rosa_traded_with_minty(tab)
}
