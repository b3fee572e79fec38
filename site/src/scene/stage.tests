// These compare the drawing with the cards, and hold what's drawn to the brief's rules.
import test_tabs { BrowserTab, css, open_tab, wait }
import ../helpers { numbers_at, open_page, tilt, units, wetness }

with test_tabs

// How far above the middle of its bulb a pool's surface is drawn.
fn surface(tab: BrowserTab, pool: Str) -> F64 { -numbers_at(tab, ".stage .rosa .{pool}", "d")[1] }

test "through a whole cycle, a bird is drawn with the liquid that its card gives" {
  tab = open_page()
  var fullest_head = 0.0
  for _ in 0..25 {
    wait(300ms)
    [belly, neck, head] = units(tab, "rosa") else panic("the card has no units")
    expect belly + neck + head == 1000.0
    expect (surface(tab, "belly-pool") - (belly - 880.0) / 40.0).abs() < 0.011
    expect numbers_at(tab, ".stage .rosa .neck-column", "stroke-dasharray")[0] == neck
    expect numbers_at(tab, ".stage .rosa .neck-column", "pathLength") == [200.0]
    expect tab.count(css(".stage .rosa .head-pool")) == (if head > 0.0 { 1 } else { 0 })
    if head > 0.0 {
      expect (surface(tab, "head-pool") - (head * 0.145 - 15.0)).abs() < 0.011
    }

    bar = [1, 2, 3].map(
      part => numbers_at(tab, ".rosa .liquid-bar :nth-child({part})", "style").last() else 0.0
    )
    expect bar == [belly, neck, head]
    fullest_head = max(fullest_head, head)

    // The belly is turned back by the tilt, so its pool is level.
    expect numbers_at(tab, ".stage .rosa .belly", "transform")[2] == -tilt(tab, "rosa")
  }

  expect fullest_head > 100.0
}

test "the neck falls only while its lower end is drawn out of the pool" {
  tab = open_tab("/")
  tab.click("¼×")
  tab.set_frame_rate(50)
  tab.click("Rosa")
  tab.click("Dunk")
  var falls = 0
  for _ in 0..150 {
    (belly, level) = (units(tab, "rosa")[0], surface(tab, "belly-pool"))
    wait(20ms)
    if units(tab, "rosa")[0] <= belly { continue }
    falls += 1

    // The end is drawn at (-8, 84), and the belly's middle at (0, 58).
    expect numbers_at(tab, ".stage .rosa .tube", "d")[..2] == [-8.0, 84.0]
    angle = tilt(tab, "rosa").to_radians()
    expect 8.0 * angle.sin() - 26.0 * angle.cos() > level
  }

  expect falls > 20
}

test "bubbles rise up a neck only while it drains" {
  tab = open_page()
  bubbles = css(".stage .sunny .bubbles")
  tab.type("Pivot", "5")
  tab.click("Warm")
  wait(6s)
  expect units(tab, "sunny")[1] == 200.0 and tab.count(bubbles) == 0
  tab.click("Warm")
  tab.click("Dunk")
  wait(500ms)
  expect units(tab, "sunny")[0] > 600.0 and tab.count(bubbles) == 1
}

test "on the screen, a beak gets wet just if its tip is inside the water" {
  (bird_step, level, should_reach) = each(
    ("Dunk", "100", true),
    ("Dunk", "58", true),
    ("Dunk", "50", false),
    ("Stand back", "100", false),
  )
  tab = open_page()
  tab.click("Minty")
  tab.click("Put away")
  tab.click("Sunny")
  tab.type("Middle cup", level)
  tab.click(bird_step)
  tab.click("Dunk")
  wait(800ms)
  tip = tab.bounding_box(css(".close-up .beak-ring"))
  water = tab.bounding_box(css(".close-up .water"))
  (x, y) = (tip.x + tip.width / 2.0, tip.y + tip.height / 2.0)
  expect (x > water.x and y > water.y) == should_reach
  expect (wetness(tab, "sunny") != "0% wet") == should_reach
}

test "birds face their cups, and hang lower when their pivots are higher" {
  tab = open_page()
  expect tab.attribute(css(".stage .bird.sunny"), "transform") == "translate(705 315) scale(1 1)"
  expect tab.attribute(css(".stage .bird.minty"), "transform") == "translate(1005 315) scale(-1 1)"
  expect numbers_at(tab, ".stage .minty .body", "transform")[1..] == [0.0, 4.0]
}

test "only wet felt is colored, and gives off vapor" {
  tab = open_page()
  expect numbers_at(tab, ".stage .sunny .wet", "opacity") == [0.0]
  expect tab.count(css(".sunny .vapor")) == 0
  tab.click("Dunk")
  wait(1s)
  expect numbers_at(tab, ".stage .sunny .wet", "opacity") == [1.0]
  expect tab.count(css(".sunny .vapor")) == 1
}

test "each cup is drawn with its own water, and the close-up has the selected bird's" {
  tab = open_page()
  tab.click("Pause")
  for (cup, percent) in [("Left cup", "25"), ("Middle cup", "50"), ("Right cup", "75")] {
    tab.type(cup, percent)
  }

  tab.click("Skye")
  cups = [".cup-0", ".cup-1", ".cup-2", ".close-up"]
  expect cups.map(cup => numbers_at(tab, "{cup} .waterline", "d")[1]) == [48.0, 36.0, 24.0, 24.0]
}

test "random play breaks nothing" {
  set_time_limit(120s)
  tab = open_page()
  tab.run_random_steps(60)
}

test "the last of a cup's water is only as wide as the bottom of its bowl" {
  tab = open_page()
  tab.type("Middle cup", "10")

  // The bowl is 136 wide, but only 89.3 at this height.
  [left, _, right] = numbers_at(tab, ".cup-1 .waterline", "d") else panic("there's no waterline")
  expect (right - left - 89.3).abs() < 0.1
}

// Points along the left side of a bowl or of its water, from the top to the middle of the floor.
fn left_side(tab: BrowserTab, shape: Str) -> List<(F64, F64)> {
  [x, top, y, bend_x, bend_y, end_x, end_y, ..] = numbers_at(tab, shape, "d") else panic("no side")
  var points: List<(F64, F64)> = [(x, top)]
  for step in 0..=200 {
    t = F64(step) / 200.0
    (a, b, c) = ((1.0 - t) * (1.0 - t), 2.0 * t * (1.0 - t), t * t)
    points.push((a * x + b * bend_x + c * end_x, a * y + b * bend_y + c * end_y))
  }

  points
}

test "at every level, the water's edge and both ends of its surface lie along the glass" {
  tab = open_page()
  tab.click("Pause")
  glass = left_side(tab, ".cup-1 .bowl")
  for percent in 1..=100 {
    tab.type("Middle cup", "{percent}")
    edge = left_side(tab, ".cup-1 .water")
    expect numbers_at(tab, ".cup-1 .waterline", "d") == [edge[0].0, edge[0].1, -edge[0].0]
    for (x, y) in edge {
      is_on_wall = x == glass[0].0 and glass[0].1 <= y <= glass[1].1
      expect is_on_wall or glass.any(((at_x, at_y)) => (x - at_x).hypot(y - at_y) < 0.4)
    }
  }
}

test "vapor follows a head down when the pivot is slid up" {
  tab = open_page()
  tab.click("Pause")
  tab.click("Rosa")
  before = numbers_at(tab, ".stage .rosa .vapor", "transform")
  tab.type("Pivot", "5")
  after = numbers_at(tab, ".stage .rosa .vapor", "transform")
  expect ((after[0] - before[0]).hypot(after[1] - before[1]) - 10.0).abs() < 0.15
}

test "vapor rises from the middle of a head, at every notch and through a whole nod" {
  tab = open_page()
  tab.click("Rosa")
  tab.click("Dunk")
  for notch in -5..=5 {
    tab.type("Pivot", "{notch}")
    wait(200ms)
    [degrees, _, drop] = numbers_at(tab, ".stage .rosa .body", "transform") else panic("no body")
    [x, y, _] = numbers_at(tab, ".stage .rosa .body > g:has(> .hollow):not(.belly)", "transform")
      else panic("no head")
    (sin, cos) = (degrees.to_radians().sin(), degrees.to_radians().cos())
    vapor = numbers_at(tab, ".stage .rosa .vapor", "transform")
    expect (vapor[0] - (x * cos - (y + drop) * sin)).abs() < 0.1
    expect (vapor[1] - (x * sin + (y + drop) * cos)).abs() < 0.1
  }
}
