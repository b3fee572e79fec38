// Ways to read the page, for its tests.
import random
import test_tabs { BrowserTab, css, open_blank_tab, open_tab, wait }

// A low frame rate makes long waits quicker, and doesn't change what the birds do.
pub fn open_page() -> BrowserTab {
  tab = open_tab("/")
  tab.set_frame_rate(10)
  tab
}

// A table with only Sunny on it, who's dry.
pub fn open_with_only_sunny() -> BrowserTab {
  tab = open_page()
  for bird in ["Rosa", "Mango", "Minty", "Skye"] {
    tab.click(bird)
    tab.click("Put away")
  }

  tab
}

pub data Screen { width: Int, height: Int }

// Small screens come up most. A screen takes seconds to try, so tests draw a few from seeds, and
// don't have hundreds generated.
pub fn draw_screen(edit rng: random.Rng, least_height: Int) -> Screen {
  (widths, heights) = (1 + rng.below(1700), 1 + rng.below(800))
  Screen { width: 320 + rng.below(widths), height: least_height + rng.below(heights) }
}

pub fn open_touch_screen(screen: Screen) -> BrowserTab {
  tab = open_blank_tab()
  tab.add_touch_screen()
  tab.resize(screen.width, screen.height)
  tab.visit("/")
  tab.set_frame_rate(10)
  tab
}

// Whether all of it is inside the window, as the page is scrolled now.
pub fn is_in_sight(tab: BrowserTab, screen: Screen, target: Str) -> Bool {
  box = tab.bounding_box(target)
  box.x >= 0.0
    and box.x + box.width <= F64(screen.width)
    and box.y >= 0.0
    and box.y + box.height <= F64(screen.height)
}

pub fn open_puzzle(tab: BrowserTab, title: Str) {
  tab.click("Puzzles")
  tab.click(title)
}

// Runs a whole trial at 4×.
pub fn run_trial(tab: BrowserTab) {
  for button in ["4×", "Go"] { tab.click(button) }
  wait(16s)
}

// Each bird's sips, from left to right.
pub fn counts(tab: BrowserTab) -> Text { tab.texts(css(".counts strong")).join(" ") }

pub fn text_at(tab: BrowserTab, selector: Str) -> Text { tab.texts(css(selector)).join(" | ") }

pub fn mood(tab: BrowserTab, bird: Str) -> Text { text_at(tab, ".bird-card.{bird} .mood") }
pub fn wetness(tab: BrowserTab, bird: Str) -> Text { text_at(tab, ".bird-card.{bird} .wetness") }

// Every number in a text, as in "rotate(3.5) translate(0 -4)".
pub fn numbers_in(text: Str) -> List<F64> {
  var spaced = ""
  for c in text.chars {
    spaced.push_char(if c is '0'..='9' | '.' | '-' { c } else { ' ' })
  }

  spaced.words().list().filter_map(word => word.to_float())
}

pub fn numbers_at(tab: BrowserTab, selector: Str, attribute: Str) -> List<F64> {
  numbers_in(tab.attribute(css(selector), attribute) else panic("{selector} has no {attribute}"))
}

// The units in the belly, the neck and the head.
pub fn units(tab: BrowserTab, bird: Str) -> List<F64> {
  numbers_in(text_at(tab, ".bird-card.{bird} .units"))
}

// The temperatures of the belly and the head.
pub fn degrees(tab: BrowserTab, bird: Str) -> List<F64> {
  numbers_in(text_at(tab, ".bird-card.{bird} .degrees"))
}

pub fn tilt(tab: BrowserTab, bird: Str) -> F64 {
  numbers_at(tab, ".stage .{bird} .body", "transform")[0]
}

pub fn feet_x(tab: BrowserTab, bird: Str) -> F64 {
  numbers_at(tab, ".stage .bird.{bird}", "transform")[0]
}

pub fn seating(tab: BrowserTab) -> List<Text> { tab.texts(css(".cards button")) }
