const ordinary_air = Air { humidity: 0.4 }

// Lets time pass, and returns the seconds at which the bird bowed.
fn bows(edit bird: Bird, edit cup: Cup, air: Air, seconds: Int) -> List<F64> {
  var times = List<F64>(), is_down = bird.swing.tilt > 40.0
  for tick in 0..seconds * ticks.per_second {
    bird.tick(edit cup, air)
    if not is_down and bird.swing.tilt > 65.0 {
      is_down = true
      times.push(ticks.to_seconds(tick))
    }

    if bird.swing.tilt < 40.0 { is_down = false }
  }

  times
}

// A bird that was dunked three seconds ago.
fn wet_bird(pivot: Pivot = 0) -> Bird {
  var bird = Bird { pivot }, cup = Cup {}
  bird.dunk()
  _ = bows(edit bird, edit cup, ordinary_air, 3)
  bird
}

fn bows_in_a_minute(take bird: Bird, air: Air = ordinary_air) -> Int {
  var cup = Cup {}
  bows(edit bird, edit cup, air, 60).size
}

test "a dry bird stands still at the room's temperature" {
  var bird = Bird(), cup = Cup {}
  expect bows(edit bird, edit cup, ordinary_air, 30).is_empty()
  expect bird.warmth == Warmth { head: 22.0, belly: 22.0 } and bird.liquid.belly == 1000
}

test "one dunk keeps a bird sipping, at an even pace, long after its first water has gone" {
  var bird = wet_bird(), cup = Cup {}
  times = bows(edit bird, edit cup, ordinary_air, 180)
  expect times.size >= 25 and bird.felt.water > 800
  for i in 3..times.size { expect 6.8 < times[i] - times[i - 1] < 7.3 }
}

test "a flick rocks a dry bird, but doesn't start it" {
  var bird = Bird(), cup = Cup {}
  bird.flick()
  _ = bows(edit bird, edit cup, ordinary_air, 20)
  expect bird.felt.water == 0 and bird.swing.speed.abs() < 0.1
}

test "a breeze or dry air quickens a bird, and damp air slows it and then stops it" {
  usual = bows_in_a_minute(wet_bird())
  expect bows_in_a_minute(wet_bird(), Air { humidity: 0.4, breeze: 1.0 }) > usual + 5
  expect bows_in_a_minute(wet_bird(), Air { humidity: 0.1 }) > usual
  expect 0 < bows_in_a_minute(wet_bird(), Air { humidity: 0.65 }) < usual
  expect bows_in_a_minute(wet_bird(), Air { humidity: 0.85 }) == 0
}

test "a warm finger runs a bird that has no water at all" {
  var bird = Bird { is_warmed: true }, cup = Cup { water: 0 }
  expect bows(edit bird, edit cup, ordinary_air, 30).size >= 3
  expect bird.felt.water == 0 and bird.warmth.belly > 25.0
}

test "a bird that can't reach the water nods for a while, and then stops" {
  var bird = wet_bird(), cup = Cup {}
  bird.stance = :back
  expect bows(edit bird, edit cup, ordinary_air, 90).size >= 4
  expect bird.felt.water == 0 and cup.water == 48_000
  expect bows(edit bird, edit cup, ordinary_air, 60).is_empty()
}

test "a low pivot leaves a bird face down, a high one never tips, and the rest nod" {
  pivot = each(-5..=5)
  var bird = wet_bird(pivot), cup = Cup {}
  count = bows(edit bird, edit cup, ordinary_air, 40).size
  match pivot {
    -5 | -4 => expect count == 0 and bird.swing.tilt > 75.0
    4 | 5 => expect count == 0 and bird.liquid.head == 200
    else => expect count >= 3
  }
}

test "a bird that's held back until its head is full doesn't stay leaning backward" {
  var bird = wet_bird(each(-5..=5)), cup = Cup {}
  bird.hand = :holding(-35)
  _ = bows(edit bird, edit cup, Air { humidity: 0.1, breeze: 1.0 }, 8)
  expect bird.liquid.head == 200
  bird.hand = :away
  _ = bows(edit bird, edit cup, Air { humidity: 1.0 }, 20)
  expect bird.swing.tilt > 0.0
}

const parching_air = Air { humidity: 0.0, breeze: 1.0 }

test "a wet head that can't tip doesn't freeze in dry air under the fan" {
  var bird = Bird { pivot: 5, hand: :holding(80) }, cup = Cup {}
  _ = bows(edit bird, edit cup, parching_air, 30)
  bird.hand = :away
  _ = bows(edit bird, edit cup, parching_air, 11)
  expect 0.0 < bird.warmth.head < 6.0
}

type Seconds = Int where 0 <= it <= 15

test "in the harshest air, however it's handled, a bird stays between freezing and a finger's heat" (
  pivot: Pivot,
  is_warmed: Bool,
  turns: List<(Degrees, Seconds)>,
) {
  var bird = Bird { pivot, is_warmed }
  for (degrees, seconds) in turns {
    for hand in [Hand.holding(80), Hand.holding(degrees), Hand.away] {
      var cup = Cup {}
      bird.hand = hand
      for _ in 0..seconds * ticks.per_second {
        bird.tick(edit cup, parching_air)
        expect 0.0 < bird.warmth.head < 33.0 and 0.0 < bird.warmth.belly < 33.0
      }
    }
  }
}

// Towels a bird to the end, and checks on the way that nothing about her jumps or climbs.
fn towel_off(edit bird: Bird, edit cup: Cup, air: Air) {
  bird.towel()
  for _ in 0..5 * ticks.per_second {
    was = copy bird
    bird.tick(edit cup, air)
    expect (bird.swing.tilt - was.swing.tilt).abs() < 2.01
    expect (bird.warmth.head - was.warmth.head).abs() < 0.35
    expect (bird.warmth.belly - was.warmth.belly).abs() < 0.35
    expect 0 <= bird.liquid.belly - was.liquid.belly <= 2 and was.felt.water - bird.felt.water <= 3
    if not bird.is_toweled() { return }
    expect not bird.is_climbing() and bird.evaporation(air) == 0.0
  }

  panic("the towel is still at work after five seconds")
}

test "the towel leaves any bird as new within five seconds, and takes about a beakful at most" {
  (pivot, stance) = (each(-5..=5), each(Stance.all))
  air = each(parching_air, ordinary_air, Air { humidity: 1.0 })
  for hand in [Hand.away, Hand.holding(-35), Hand.holding(80)] {
    for is_warmed in [false, true] {
      var bird = wet_bird(pivot), cup = Cup {}
      (bird.stance, bird.hand, bird.is_warmed) = (stance, hand, is_warmed)
      _ = bows(edit bird, edit cup, air, 8)
      cup = Cup {}
      towel_off(edit bird, edit cup, air)
      expect bird == Bird { pivot, stance } and cup.water > 48_000 - 1100
    }
  }
}

test "a dry bird with a full head is emptied by a bow, whether or not that reaches the water" {
  (water, least, most) = each((48_000, 1000, 1100), (24_000, 0, 0))
  var bird = Bird { hand: :holding(-35), is_warmed: true }, cup = Cup { water }
  _ = bows(edit bird, edit cup, ordinary_air, 20)
  expect bird.liquid.head == 200 and bird.felt.water == 0
  towel_off(edit bird, edit cup, ordinary_air)
  expect bird == Bird() and least <= water - cup.water <= most
}

test "a toweled bird stays dry and upright, at every notch and in any air" {
  var bird = wet_bird(each(-5..=5)), cup = Cup {}
  air = each(parching_air, Air { humidity: 1.0 })
  towel_off(edit bird, edit cup, air)
  for _ in 0..120 * ticks.per_second {
    bird.tick(edit cup, air)
    expect 0.0 < bird.swing.tilt < 8.0 and bird.felt.water == 0 and bird.liquid.belly == 1000
    expect bird.warmth == Warmth { head: 22.0, belly: 22.0 }
  }
}
