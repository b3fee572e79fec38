import ./flock { Fan, Touch }
import ./helpers { full_table, run }
import ./water { Cup, Stance }

fn rosa(flock: Flock) -> Text { of(flock, flock.member(:rosa)).summary() }

// A table at which Rosa was dunked half a minute ago.
fn going() -> Flock {
  var flock = full_table()
  flock.touch(:rosa, :dunk)
  run(edit flock, 30)
  flock
}

test "a dunked bird goes from dry to a rhythm" {
  var flock = full_table()
  expect rosa(flock) == "Dry, and needs a dunk"
  flock.touch(:rosa, :dunk)
  expect rosa(flock) == "In your hand"
  run(edit flock, 5)
  expect rosa(flock) == "Finding a rhythm"
  run(edit flock, 25)
  expect of(flock, flock.member(:rosa)) is :steady(seconds) and 6.8 < seconds < 7.3
  expect flock.member(:rosa).diary.nods.map(nod => (nod.is_by_hand, nod.is_sip))
    == [(true, true), (false, true), (false, true), (false, true), (false, true)]
}

test "under the jar each nod takes longer, until they stop, and lifting it starts them again" {
  var flock = going()
  flock.touch(:rosa, :cover)
  expect rosa(flock) == "Under the jar"
  run(edit flock, 70)
  expect rosa(flock) == "Stifled by the jar"
  [.., first, second, third] = flock.member(:rosa).diary.nods else panic("too few nods")
  expect third.tick - second.tick > second.tick - first.tick
  expect flock.now - third.tick > 35 * 200

  flock.lift_jar()
  run(edit flock, 30)
  expect of(flock, flock.member(:rosa)) is :steady(_)
}

test "air that's called stifling stops a bird, and air that's a little drier doesn't" {
  (pivot, limit) = each((-3, 81), (-2, 78), (-1, 77), (0, 76), (1, 75), (2, 74), (3, 73))
  var flock = going()
  flock.touch(:rosa, :slide_pivot(pivot))
  flock.humidity = limit - each(0, 1)
  run(edit flock, 100)
  has_stopped = (flock.member(:rosa).diary.seconds_since_nod(flock.now) else 0.0) > 60.0
  expect has_stopped == (flock.humidity == limit)
  expect (rosa(flock) == "Stifled by damp air") == has_stopped
}

test "a bird can't reach the water from a step back, or once the cup is low" {
  var flock = going()
  if each(true, false) {
    flock.touch(:rosa, :place(0, :back))
  } else {
    flock.cups[0] = Cup { water: 25_000 }
  }

  run(edit flock, 10)
  expect rosa(flock) == "Can't reach the water"
  expect flock.member(:rosa).diary.nods.last()?.is_sip == false
}

test "each end of the pivot's travel has its own way of stopping a bird" {
  (pivot, summary) = each((-4, "Face down"), (4, "Too steady to tip"))
  var flock = going()
  flock.touch(:rosa, :slide_pivot(pivot))
  run(edit flock, 20)
  expect rosa(flock) == summary
}

test "a bird that's let go after a long drink isn't face down" {
  var flock = full_table()
  flock.touch(:rosa, :hold(80))
  run(edit flock, 10)
  flock.touch(:rosa, :let_go)
  flock.tick()
  expect rosa(flock) == "Finding a rhythm"
}

type Lean = Int where 0 <= it <= 23
type Pause = Int where 0 <= it <= 250
type Shove = flick | dunk | hold(Lean) | let_go

test "a bird that has nothing to run on never nods by itself, however its head is handled" (
  pivot: Pivot,
  shoves: List<(Shove, Pause)>,
) {
  var flock = full_table()
  flock.humidity = 100  // Nothing evaporates, so no liquid climbs.
  flock.touch(:rosa, :slide_pivot(pivot))
  for (shove, pause) in shoves {
    flock.touch(:rosa, match shove {
      :flick => :flick
      :dunk => :dunk
      :hold(lean) => :hold(80 - 5 * lean)
      :let_go => :let_go
    })

    for _ in 0..pause {
      flock.tick()
      expect flock.member(:rosa).diary.latest_own_nod() is none
      expect pivot <= -4 or rosa(flock) != "Face down"
    }
  }
}

test "once a trial has begun, no advice asks for anything to be done" {
  moods: List<Mood> = [
    :in_hand, :face_down, :stifled(true), :stifled(false), :under_jar, :too_steady, :out_of_reach,
    :dry, :steady(5.0), :starting,
  ]
  asks = ["Slide", "Lift", "Lower", "Stand", "fill", "Push", "Try", "try", "use the"]
  expect asks.count(ask => moods.any(mood => advice(mood).contains(ask))) == 8
  phase = each(Phase.running, Phase.finished)
  for mood in moods {
    expect not asks.any(ask => advice_in_puzzle(mood, phase).contains(ask))
  }
}

test "a bird is being toweled whatever else ails her, and then is dry" {
  var flock = going()
  flock.touch(:rosa, each<Touch>(:slide_pivot(-5), :warm(true), :hold(30), :dunk))
  flock.humidity = each(40, 100)
  run(edit flock, 15)
  flock.touch(:rosa, :towel)
  run(edit flock, 2)
  expect rosa(flock) == "Being toweled"
  run(edit flock, 3)
  expect rosa(flock) == "Dry, and needs a dunk"
}

type Wait = Int where 0 <= it <= 3000
type Level = Int where 50 <= it <= 60
type Upset = stand(Stance) | pour(Level) | fill | fan(Bool) | flick | dunk

test "whatever upsets a bird, she has a pace only if her last three bows reached the water" (
  upsets: List<(Upset, Wait)>,
) {
  set_time_limit(120s)

  // This watches her beak, and doesn't read her diary.
  var flock = going(), reached = List.filled(3, true), is_dry_bow = false, is_down = false
  for (upset, wait) in upsets {
    match upset {
      :stand(stance) => flock.touch(:rosa, :place(0, stance))
      :pour(level) => flock.cups[0] = Cup.filled_to(level)
      :fill => flock.cups[0] = Cup {}
      :fan(is_on) => flock.fan = Fan { x: 135, is_on }
      :flick => flock.touch(:rosa, :flick)
      :dunk => flock.touch(:rosa, :dunk)
    }

    for _ in 0..wait {
      cup = flock.cups[0]
      flock.tick()
      bird = flock.member(:rosa).bird
      if bird.swing.tilt >= 62.0 and not is_down { (is_down, is_dry_bow) = (true, true) }
      if bird.swing.tilt < 45.0 { is_down = false }
      if is_dry_bow and (not is_down or cup.is_reached(bird.pose(), bird.stance)) {
        reached.push(is_down)
        is_dry_bow = false
      }

      if of(flock, flock.member(:rosa)) is :steady(_) {
        expect reached[reached.size - 3..] == [true, true, true]
      }
    }
  }
}

test "a bird that keeps sipping has a pace at every tick, however quick or slow she is" {
  set_time_limit(120s)
  (humidity, fan_x, least, most) =
    each((0, 135, 2.0, 4.0), (40, 465, 5.0, 9.0), (75, 465, 40.0, 50.0))
  var flock = full_table()
  flock.humidity = humidity
  flock.fan = Fan { x: fan_x, is_on: true }
  flock.touch(:rosa, :dunk)
  run(edit flock, 4 * most.to_int_clamped())
  for _ in 0..3 * 200 * most.to_int_clamped() {
    flock.tick()
    expect of(flock, flock.member(:rosa)) is :steady(seconds) and least < seconds < most
  }
}
