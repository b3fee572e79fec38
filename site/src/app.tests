import test_tabs { css, wait }
import ./helpers { degrees, feet_x, mood, open_page, seating, text_at, tilt, units, wetness }

with test_tabs

test "the page opens with four birds in their rhythms, one dry, and a free seat" {
  tab = open_page()
  expect seating(tab) == ["Rosa", "Mango", "Sunny", "Minty", "Skye", "Set out Violet"]
  expect tab.count(css(".mood"), showing: "Sips every") == 4
  expect text_at(tab, ".bird-card.sunny")
    == "Sunny 0% wet Dry, and needs a dunk Belly 1000 22.0 °C Neck 0 Head 0 22.0 °C"
}

test "a bird that stands back stays dry, however it's dunked" {
  tab = open_page()
  tab.click("Stand back")
  tab.click("Dunk")
  wait(1s)
  expect feet_x(tab, "sunny") == 655.0 and tilt(tab, "sunny") > 79.0
  wait(1s)
  expect wetness(tab, "sunny") == "0% wet" and mood(tab, "sunny") == "Can't reach the water"
}

test "the tools work on the bird whose card was picked" {
  tab = open_page()
  tab.click("Rosa")
  tab.click("Warm")
  wait(2s)
  expect degrees(tab, "rosa")[0] > 23.0 and degrees(tab, "sunny")[0] == 22.0
  tab.click("Warm")
  tab.type("Pivot", "5")
  expect mood(tab, "rosa") == "Too steady to tip" and text_at(tab, ".notch") == "5 up"
  tab.click("Mango")
  expect tab.value("Pivot") == "-2" and text_at(tab, ".notch") == "2 down"
}

test "a flick rocks a bird" {
  tab = open_page()
  tab.click("Flick")
  wait(400ms)
  expect 20.0 < tilt(tab, "sunny") < 60.0
}

test "birds trade seats, and can all be put away and set out again" {
  tab = open_page()
  tab.click("Move left")
  tab.click("Move left")
  expect seating(tab)[..3] == ["Sunny", "Rosa", "Mango"] and tab.is_disabled("Move left")
  for _ in 0..5 { tab.click("Put away") }
  expect tab.count(css(".stage .bird")) == 0
  expect tab.is_visible("The table is empty. Set out a bird to begin.")
  tab.click("Set out Rosa in seat 4")
  expect seating(tab)[3] == "Rosa" and feet_x(tab, "rosa") == 1005.0
}

test "the jar keeps hands off, mists up and stops its bird, while the others go on" {
  tab = open_page()
  tab.click("Rosa")
  tab.click("Warm")
  tab.click("Jar")
  expect tab.is_disabled("Dunk") and tab.count(css(".finger")) == 0
  expect text_at(tab, ".jar text") == "40% humid"
  wait(45s)
  expect mood(tab, "rosa") == "Stifled by the jar" and mood(tab, "minty") == "Sips every 8.0 s"

  // Air that's 60% dry loses 3% of that dryness a second, which leaves about 15%.
  expect 83.0 <= helpers.numbers_in(text_at(tab, ".jar text"))[0] <= 87.0
}

test "a click on the jar lifts it" {
  tab = open_page()
  tab.click("Jar")
  tab.click(css(".jar"))
  expect tab.count(css(".jar")) == 0 and tab.is_enabled("Dunk")
}

test "there's one jar, which moves to the bird that's covered next" {
  tab = open_page()
  tab.click("Jar")
  tab.click("Skye")
  tab.click("Jar")
  expect mood(tab, "skye") == "Under the jar" and mood(tab, "sunny") == "Dry, and needs a dunk"
}

test "a pause holds everything still, until a bird is handled" {
  tab = open_page()
  tab.click("Pause")
  before = (text_at(tab, ".cards"), tilt(tab, "rosa"))
  wait(3s)
  expect (text_at(tab, ".cards"), tilt(tab, "rosa")) == before
  tab.click("Dunk")
  wait(1s)
  expect wetness(tab, "sunny") == "100% wet" and tab.is_visible("Pause")
}

test "the same seconds on the table take a quarter as long at 4×, and four times as long at ¼×" {
  (speed, time) = each(("¼×", 16s), ("1×", 4s), ("4×", 1s))
  tab = open_page()
  tab.set_frame_rate(40)
  tab.click(speed)
  tab.click("Dunk")
  wait(time)
  expect 131.0 < units(tab, "sunny")[1] < 161.0
}

test "a tab that was hidden picks up where it left off" {
  tab = open_page()
  tab.click("Dunk")
  wait(2s)  // She's up from the dunk by now, and her neck is filling.
  neck = units(tab, "sunny")[1]
  tab.hide()
  wait(1m)
  tab.show()
  wait(200ms)

  // The minute counts as a tenth of a second, and at most 170 units climb in a second.
  expect 0.0 < units(tab, "sunny")[1] - neck <= 51.0 and mood(tab, "sunny") == "Finding a rhythm"
}

test "a bird that's put away while it's warmed and dunked comes back with no finger on it" {
  tab = open_page()
  tab.click("Warm")
  tab.click("Dunk")
  expect tab.count(css(".stage .finger")) == 2
  tab.click("Put away")
  tab.click("Set out Sunny in seat 3")
  expect tab.count(css(".stage .finger")) == 0 and mood(tab, "sunny") == "Dry, and needs a dunk"
}

test "a dunk, a flick or a warm finger ends a pause, and sliding the pivot doesn't" {
  tab = open_page()
  tab.click("Pause")
  tab.type("Pivot", "1")
  expect tab.is_visible("Play")
  tab.click(each("Dunk", "Flick", "Warm"))
  expect tab.is_visible("Pause")
}

test "a bird that stands back does so in its next seat too, and the fan finds it there" {
  tab = open_page()
  tab.click("Stand back")
  tab.click("Move right")
  tab.click("Fan")
  expect feet_x(tab, "sunny") == 1055.0
    and helpers.numbers_at(tab, ".fan", "transform")[0] == 1055.0
}

test "a click fills just the cup that was clicked" {
  clicked = each(0..3)
  cups = ["Left cup", "Middle cup", "Right cup"]
  tab = open_page()
  tab.click("Pause")
  for cup in cups { tab.type(cup, "50") }
  tab.click(css(".cup-{clicked} .bowl"))
  for number, cup in cups {
    expect tab.value(cup) == if number == clicked { "100" } else { "50" }
  }
}

test "damp air stifles every wet bird" {
  tab = open_page()
  tab.type("Humidity", "90")
  expect tab.count(css(".mood", text: "Stifled by damp air")) == 4
  expect tab.texts(css(".amount"))[0] == "90%"
}

test "a cup that's poured away is out of both birds' reach, until a click fills it" {
  tab = open_page()
  tab.type("Middle cup", "50")
  expect mood(tab, "sunny") == "Can't reach the water" and mood(tab, "minty") == mood(tab, "sunny")
  expect mood(tab, "mango") == "Sips every 6.2 s"

  // Half of 48 above a floor at 60 is 36 below the pivots.
  expect helpers.numbers_at(tab, ".cup-1 .waterline", "d")[1] == 36.0
  tab.click("Dunk")
  wait(2s)
  expect wetness(tab, "sunny") == "0% wet" and tab.texts(css(".amount"))[2] == "50%"
  tab.click(css(".cup-1 .bowl"))
  expect tab.value("Middle cup") == "100"
}

test "the chimes are off until they're asked for, and the birds sip on while they ring" {
  tab = open_page()
  chimes = css("button", text: "Chimes")
  expect tab.attribute(chimes, "aria-pressed") == "false"
  tab.click("Chimes")
  wait(10s)
  expect tab.attribute(chimes, "aria-pressed") == "true" and mood(tab, "rosa") == "Sips every 7.1 s"
}

test "a bird that's moved toward the jar goes round it" {
  tab = open_page()
  tab.click("Mango")
  tab.click("Jar")
  tab.click("Sunny")
  tab.click("Move left")
  expect seating(tab)[..3] == ["Sunny", "Mango", "Rosa"]
}
