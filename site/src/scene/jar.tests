// These trace the outlines that are drawn, and take no measurement from the rules or the jar.
import test_tabs { BoundingBox, BrowserTab, css, wait }
import ../helpers { mood, numbers_at, numbers_in, open_page }
import ../picture { Point, center_of, lengths_per_pixel, picture }

with test_tabs

fn between(a: Point, b: Point, t: F64) -> Point {
  Point { x: a.x + (b.x - a.x) * t, y: a.y + (b.y - a.y) * t }
}

// A point of the line or the Bézier curve that has these control points.
fn along(take points: List<Point>, t: F64) -> Point {
  while points.size > 1 {
    points = List.filled_by(points.size - 1, i => between(points[i], points[i + 1], t))
  }

  points[0]
}

// Points along a path that has one piece, and only absolute commands.
fn trace_path(path: Str) -> List<Point> {
  var spaced = path.replace(",", " ")
  for letter in "MLHVQCSZ".chars { spaced = spaced.replace("{letter}", "|{letter} ") }

  var spots = List<Point>(), last = List<Point>()
  for command in spaced.split('|').list()[1..] {
    numbers = numbers_in(command)
    pairs =
      List.filled_by(numbers.size / 2, i => Point { x: numbers[2 * i], y: numbers[2 * i + 1] })
    at = spots.last() else pairs[0]
    last = [at] + match command[0] {
      'H' => [Point { x: numbers[0], y: at.y }]
      'V' => [Point { x: at.x, y: numbers[0] }]
      'S' => [between(last[last.size - 2], at, 2.0)] + pairs
      'Z' => [spots[0]]
      else => pairs
    }

    for step in 0..=100 { spots.push(along(last, F64(step) / 100.0)) }
  }

  spots
}

// Where something is on the screen, in the picture's lengths.
fn box_of(tab: BrowserTab, selector: Str) -> BoundingBox {
  (whole, box) = (tab.bounding_box(picture()), tab.bounding_box(css(selector)))
  scale = lengths_per_pixel(tab)
  BoundingBox {
    x: (box.x - whole.x) * scale,
    y: (box.y - whole.y) * scale,
    width: box.width * scale,
    height: box.height * scale,
  }
}

// Traces a path that `group` moves and may mirror, and checks that the browser puts it there too.
fn outline(tab: BrowserTab, group: Str, path: Str) -> List<Point> {
  move = numbers_at(tab, group, "transform")
  facing = move.get(2) else 1.0
  spots = trace_path(tab.attribute(css(path), "d") else panic("{path} has no outline"))
    .map(it => Point { x: move[0] + facing * it.x, y: move[1] + it.y })
  (box, xs, ys) = (box_of(tab, path), spots.map(it => it.x), spots.map(it => it.y))
  expect xs.min() is some(left) and (left - box.x).abs() < 1.0
  expect ys.max() is some(bottom) and (bottom - box.y - box.height).abs() < 1.0
  spots
}

fn is_in_outline(spot: Point, shape: [Point]) -> Bool {
  var crossings = 0
  for i, a in shape {
    b = shape[(i + 1) % shape.size]
    if (a.y > spot.y) != (b.y > spot.y) and spot.x < between(a, b, (spot.y - a.y) / (b.y - a.y)).x {
      crossings += 1
    }
  }

  crossings % 2 == 1
}

// Whether any line of the jar, or its base, is in a cup's bowl, water or stem, or touches one.
fn cuts_cup(tab: BrowserTab, cup: Int) -> Bool {
  var lines = List<Point>()
  for n in 1..=tab.count(css(".jar > path")) {
    lines.append(outline(tab, "g:has(> .jar)", ".jar > path:nth-of-type({n})"))
  }

  expect not lines.is_empty()
  ["bowl", "water", "stem"].any(part => {
    selector = ".cup-{cup} .{part}"
    (shape, box) = (outline(tab, ".cup-{cup}", selector), box_of(tab, selector))
    near = lines.filter(it => box.overlaps(BoundingBox {
      x: it.x - 3.0,
      y: it.y - 3.0,
      width: 6.0,
      height: 6.0,
    }))

    box_of(tab, ".jar rect").overlaps(box)
      or near.any(a => is_in_outline(a, shape) or shape.any(b => a.distance_to(b) < 3.0))
  })
}

test "the jar misses the cup, and its bird sips on for a while as the next one goes on outside" {
  set_time_limit(120s)
  tab = open_page()
  tab.click("Dunk")
  wait(15s)
  tab.click("Jar")
  wait(1s)
  expect not cuts_cup(tab, 1)
  wait(39s)
  expect tab.count(css(".lane.sunny .sip")) >= 2
  wait(40s)
  expect tab.count(css(".lane.sunny .sip")) == 0 and mood(tab, "sunny") == "Stifled by the jar"
  expect mood(tab, "minty") == "Sips every 8.0 s"
  tab.click(css(".jar"))
  expect tab.count(css(".jar")) == 0
}

test "the jar misses the cup when its bird stands back, whichever way that faces" {
  tab = open_page()
  for button in [each("Sunny", "Minty"), "Stand back", "Jar"] { tab.click(button) }
  wait(1s)
  expect not cuts_cup(tab, 1)
}

// Whether a bird's eye, pivot, belly and foot are each under the jar's glass.
fn parts_under_glass(tab: BrowserTab, bird: Str) -> List<Bool> {
  glass = outline(tab, "g:has(> .jar)", ".jar > path:first-of-type")
  [".eye", ".pin", ".belly .glass", ".foot"].map(part => {
    box = box_of(tab, ".stage .{bird.lower_ascii()} {part}")
    is_in_outline(center_of(box), glass)
  })
}

test "in every place and on any screen, the whole jar shows, over one bird and clear of the cup" {
  set_time_limit(120s)
  (width, is_back) = (each(390, 1280, 1900), each(false, true))
  birds: List<Text> = ["Rosa", "Mango", "Sunny", "Minty", "Skye", "Violet"]
  tab = open_page()
  tab.click("Set out Violet in seat 6")
  tab.resize(width, 800)
  for seat, bird in birds {
    neighbor = birds[seat ^ 1]
    if width == 390 {
      tab.click("See the {["left", "middle", "right"][seat / 2]} cup")
    }

    // In a full bow, the two heads are as near to each other as they get.
    for button in [neighbor, "Dunk", bird, "Dunk"] { tab.click(button) }
    if is_back { tab.click("Stand back") }
    wait(800ms)
    tab.click("Pause")
    tab.click("Jar")
    wait(1s)
    expect not cuts_cup(tab, seat / 2)
    expect parts_under_glass(tab, bird) == [true, true, true, true]
    expect parts_under_glass(tab, neighbor) == [false, false, false, false]

    (jar, stage) = (tab.bounding_box(css(".jar")), tab.bounding_box(css(".stage")))
    expect stage.x < jar.x and jar.x + jar.width < stage.x + stage.width
    tab.click("Jar")
    if is_back { tab.click("Stand back") }
  }
}
