// A bird whose pivot is 3 down or higher always gets up from a bow.
import ./flock { Fan, Flock, Touch }
import ./helpers { full_table }
import ./shape { Degrees }
import ./ticks
import ./water { Cup, Percent }

type Notch = Int where -3 <= it <= 5

// Rosa's feet are at 135, so the fan is right over her there, and out of range from 465.
type FanPlace = Int where 135 <= it <= 465

data Weather { humidity: Percent, fan_x: FanPlace, is_warmed: Bool }

fn set_weather(edit flock: Flock, weather: Weather) {
  flock.humidity = weather.humidity
  flock.fan = Fan { x: weather.fan_x, is_on: true }
  flock.touch(:rosa, :warm(weather.is_warmed))
}

// Leaves Rosa to herself at a cup that's kept full, and returns how often her beak went in.
fn leave_alone(edit flock: Flock, seconds: Int) -> Int {
  var dips = 0, ticks_down = 0, was_in = true
  for _ in 0..seconds * ticks.per_second {
    flock.cups[0] = Cup {}
    flock.tick()
    rosa = flock.member(:rosa)
    ticks_down = if rosa.bird.swing.tilt < 45.0 { 0 } else { ticks_down + 1 }
    expect ticks.to_seconds(ticks_down) < 6.0

    is_in = Cup {}.is_reached(rosa.bird.pose(), :close)
    if is_in and not was_in { dips += 1 }
    was_in = is_in
  }

  dips
}

fn sips(flock: Flock) -> Int { flock.member(:rosa).diary.nods.count(nod => nod.is_sip) }

test "at every notch and in any weather, a bird gets up, and each dip of its beak is one sip" {
  var flock = full_table()
  flock.touch(:rosa, :slide_pivot(each(-3..=5)))
  set_weather(edit flock, Weather {
    humidity: each(0, 40, 70, 100),
    fan_x: each(135, 400, 465),
    is_warmed: each(false, true),
  })

  flock.touch(:rosa, :dunk)
  flock.tick()
  dips = leave_alone(edit flock, 30)
  expect dips >= 1 and sips(flock) == dips
}

type Pause = Int where 0 <= it <= 1200
type Handling = dunk | flick | hold(Degrees) | slide_pivot(shape.Pivot) | wait

test "however a bird was handled, it gets up once it's left to itself" (
  turns: List<(Weather, Handling, Pause)>,
  weather: Weather,
  notch: Notch,
) {
  var flock = full_table()
  for (earlier_weather, handling, pause) in [(weather, Handling.dunk, 600)] + turns {
    set_weather(edit flock, earlier_weather)
    match handling {
      :dunk => flock.touch(:rosa, :dunk)
      :flick => flock.touch(:rosa, :flick)
      :hold(degrees) => flock.touch(:rosa, :hold(degrees))
      :slide_pivot(pivot) => flock.touch(:rosa, :slide_pivot(pivot))
      :wait => {}
    }

    for _ in 0..pause { flock.tick() }
  }

  set_weather(edit flock, weather)
  flock.touch(:rosa, :slide_pivot(notch))
  flock.touch(:rosa, :let_go)
  _ = leave_alone(edit flock, 15)
}
