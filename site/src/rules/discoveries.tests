import ./flock { Fan, Touch }
import ./water { Stance }
import ./helpers { run }
import ./opening { Opening }

// Lets time pass, and returns all that was discovered meanwhile.
fn found_within(edit flock: Flock, seconds: Int) -> List<Discovery> {
  var found = Set<Discovery>()
  for tick in 0..seconds * 200 {
    flock.tick()
    if tick % 40 != 0 { continue }
    for discovery in Discovery.all {
      if is_showing(discovery, flock) { found.add(discovery) }
    }
  }

  Discovery.all.filter(it => found.has(it))
}

test "nothing is discovered by just watching" {
  var flock = Opening().flock
  expect found_within(edit flock, 300).is_empty()
}

test "each challenge can be met from the opening table, and gives no other away" {
  discovery = each(Discovery.all)
  var flock = Opening().flock, expected: List<Discovery> = [discovery]
  match discovery {
    :first_sip => flock.touch(:sunny, :dunk)
    :whole_flock => {
      flock.touch(:violet, :place(5, :close))
      flock.touch(:violet, :dunk)
      flock.touch(:sunny, :dunk)
      expected = [:first_sip, :whole_flock]
    }
    :hand_engine => flock.touch(:sunny, :warm(true))
    :tailwind => flock.fan = Fan { x: 135, is_on: true }
    :under_glass => flock.touch(:rosa, :cover)
    :just_short => flock.touch(:rosa, :place(0, :back))
    :face_first => flock.touch(:rosa, :slide_pivot(-4))
    :stubborn => flock.touch(:rosa, :slide_pivot(4))
    :slow_dance => flock.humidity = 70
  }

  expect found_within(edit flock, 90) == expected
}

test "a miss by hand isn't the bird's own, and a wet bird that's warmed isn't a hand engine" {
  var flock = Opening().flock
  flock.touch(:sunny, :place(2, :back))
  flock.touch(:sunny, :dunk)
  flock.touch(:rosa, :warm(true))
  run(edit flock, 1)
  expect found_within(edit flock, 30).is_empty()
}

test "a bird that's flicked into a bow every three seconds has no rhythm, and earns no note" {
  var flock = Opening().flock
  flock.touch(:sunny, :place(2, each(Stance.all)))
  for _ in 0..6 {
    for _ in 0..2 { flock.touch(:sunny, :flick) }
    expect found_within(edit flock, 3).is_empty()
  }

  expect flock.member(:sunny).diary.nods.size == 6
}

test "a dry bird that's warmed and then flicked over isn't a hand engine" {
  var flock = Opening().flock
  for how in [Touch.warm(true), Touch.flick, Touch.flick] { flock.touch(:sunny, how) }
  expect found_within(edit flock, 1).is_empty() and flock.member(:sunny).diary.nods.size == 1
}

test "covering a bird that damp air has already stopped isn't stopping it with the jar" {
  var flock = Opening().flock
  flock.humidity = 90
  run(edit flock, 30)
  flock.touch(:rosa, :cover)
  expect found_within(edit flock, 30).is_empty()
}

test "the jar is credited with a stop just if the same bird goes on nodding without it" {
  (humidity, is_fanned) = each((20, false), (70, false), (78, false), (85, true), (95, true))
  var flock = Opening().flock
  flock.touch(:rosa, :slide_pivot(each(-3, 0, 3)))
  flock.humidity = humidity
  flock.fan = Fan { x: 135, is_on: is_fanned }
  var uncovered = copy flock
  run(edit uncovered, 90)
  goes_on = uncovered.member(:rosa).diary.seconds_since_nod(uncovered.now) is some(seconds)
    and seconds < 45.0

  flock.touch(:rosa, :cover)
  expect found_within(edit flock, 90).has(:under_glass) == goes_on
}
