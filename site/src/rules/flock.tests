import ./bird { Hand }
import ./helpers { full_table, run }

fn seating(flock: Flock) -> List<Seat?> { flock.members.map(it => it.seat) }

test "two birds drink from the cup between them, and from no other" {
  var flock = full_table()
  flock.touch(:sunny, :dunk)
  flock.touch(:minty, :dunk)
  run(edit flock, 2)
  expect flock.cups[0].water == 48_000 and flock.cups[2].water == 48_000
  expect 45_900 < flock.cups[1].water <= 46_000
  expect flock.members.map(it => it.bird.felt.water > 900)
    == [false, false, true, true, false, false]
}

test "each bird, in each seat, lowers that seat's cup by what it drinks" {
  (name, seat) = (each(Name.all), each(0..6))
  var flock = full_table()
  flock.humidity = 100  // Nothing evaporates, so the felt keeps all that it takes.
  flock.touch(name, :place(seat, :close))
  flock.touch(name, :dunk)
  run(edit flock, 2)
  expect flock.members.map(it => it.bird.felt.water)
    == Name.all.map(it => if it == name { 1000 } else { 0 })
  for number, cup in flock.cups {
    expect cup.water == if number == seat / 2 { 47_000 } else { 48_000 }
  }
}

test "two birds that drink at once both lower their cup, until neither reaches it" {
  var flock = full_table()
  flock.humidity = 100
  flock.cups = [Cup { water: 27_000 }; 3]
  for name in Name.all { flock.touch(name, :hold(80)) }
  run(edit flock, 3)
  for number, cup in flock.cups {
    (left, right) = (flock.members[2 * number].bird, flock.members[2 * number + 1].bird)
    expect left.felt.water + right.felt.water + cup.water == 27_000

    // The tips are 33.82 below the pivots, which is the surface of 26,180 units.
    expect cup.water == 26_172 and (left.felt.water - right.felt.water).abs() <= 12
  }
}

test "a beak that takes the last water in its reach has sipped, and the next nod misses" {
  var flock = full_table()
  flock.humidity = 100
  flock.cups[0] = Cup { water: 26_185 }  // One gulp leaves the surface below the tip.
  for _ in 0..2 {
    flock.touch(:rosa, :dunk)
    run(edit flock, 3)
  }

  rosa = flock.member(:rosa)
  expect rosa.bird.felt.water == 12 and rosa.diary.nods.map(nod => nod.is_sip) == [true, false]
}

test "a bird that's put in a taken seat trades places, unless the jar is in the way" {
  var flock = full_table()
  flock.touch(:rosa, :place(3, :back))
  expect seating(flock) == [3, 1, 2, 0, 4, 5]
  flock.touch(:skye, :cover)
  flock.touch(:rosa, :place(4, :close))
  expect seating(flock) == [3, 1, 2, 0, 4, 5] and flock.member(:rosa).bird.stance == :back
}

test "a bird in the box can only be set out, and only in a free seat" {
  var flock = full_table()
  flock.touch(:rosa, :put_away)
  flock.touch(:rosa, :cover)
  flock.touch(:rosa, :place(1, :close))
  expect flock.jar is none and seating(flock) == [none, 1, 2, 3, 4, 5]
  flock.touch(:rosa, :place(0, :close))
  expect flock.sitter(0)?.name == Name.rosa
}

test "a bird that's put away or covered is let go, and is still free when it's back" {
  var flock = full_table()
  flock.touch(:rosa, :warm(true))
  flock.touch(:rosa, each(Touch.hold(80), Touch.dunk))
  flock.touch(:rosa, each(Touch.put_away, Touch.cover))
  run(edit flock, 1)
  flock.lift_jar()
  flock.touch(:rosa, :place(0, :close))
  run(edit flock, 1)
  rosa = flock.member(:rosa).bird
  expect rosa.swing.tilt < 5.0 and rosa.warmth.belly == 22.0 and rosa.felt.water == 0
}

test "a bird in the box goes on drying, in the room's still air" {
  name = each(Name.all)
  var flock = full_table()
  flock.touch(name, :dunk)
  run(edit flock, 1)
  flock.touch(name, :put_away)
  flock.fan = Fan { x: seats.feet_x(Int(name), :close), is_on: true }
  before = copy flock
  run(edit flock, 10)

  // Air that's 60% dry takes 18 units a second, and a little more while the bird swings.
  expect 180 <= before.member(name).bird.felt.water - flock.member(name).bird.felt.water <= 210
  expect flock.cups == before.cups
}

test "the jar traps the room's air, which then no longer follows the room's" {
  var flock = full_table()
  flock.humidity = 75
  flock.touch(:rosa, :cover)
  flock.humidity = 10
  run(edit flock, 1)
  expect flock.air_around(flock.member(:rosa)).humidity == 0.75
}

test "letting go of a head doesn't cut short a dunk that has taken over" {
  var flock = full_table()
  flock.touch(:rosa, :hold(10))
  flock.touch(:rosa, :dunk)
  flock.touch(:rosa, :let_go)
  run(edit flock, 1)
  expect flock.member(:rosa).bird.felt.water > 900
}

test "the fan blows hardest right below it, and not into the jar" {
  var flock = full_table()
  flock.fan = Fan { x: 705, is_on: true }
  breezes = flock.members.map(it => flock.air_around(it).breeze.round_to(2))
  expect breezes == [0.0, 0.33, 1.0, 0.17, 0.0, 0.0]
  flock.touch(:sunny, :cover)
  expect flock.air_around(flock.member(:sunny)) == Air { humidity: 0.4, breeze: 0.0 }
}

test "the jar fills with vapor, so its bird warms up while the next one stays cool" {
  var flock = full_table()
  flock.touch(:rosa, :dunk)
  flock.touch(:mango, :dunk)
  run(edit flock, 3)
  flock.touch(:rosa, :cover)
  run(edit flock, 120)
  expect 0.9 < flock.air_around(flock.member(:rosa)).humidity <= 1.0
  expect flock.member(:rosa).bird.warmth.gap() < 1.0
  expect flock.member(:mango).bird.warmth.head < 21.0
}

// A table at which every bird was dunked five seconds ago, and so has a full neck.
fn climbing() -> Flock {
  var flock = full_table()
  for name in Name.all { flock.touch(name, :dunk) }
  run(edit flock, 5)
  flock
}

// Rosa is bowing, draining or being rubbed, by how many ticks ago the towel came.
fn toweled_for(tick_count: Int) -> Flock {
  var flock = climbing()
  flock.touch(:rosa, :towel)
  for _ in 0..tick_count { flock.tick() }
  expect flock.member(:rosa).bird.is_toweled()
  flock
}

test "a hand, a finger, the jar or the box stops the towel where it has got to" {
  var flock = toweled_for(each(0, 50, 170, 500))
  was = copy flock.member(:rosa).bird
  flock.touch(:rosa, each<Touch>(:dunk, :flick, :hold(0), :warm(true), :cover, :put_away))
  rosa = copy flock.member(:rosa).bird
  expect not rosa.is_toweled()
  expect (rosa.liquid, rosa.felt, rosa.warmth, rosa.swing.tilt)
    == (was.liquid, was.felt, was.warmth, was.swing.tilt)

  // From here only the air dries her, at 18 units a second and a little more while she swings.
  run(edit flock, 5)
  expect flock.member(:rosa).bird.felt.water >= was.felt.water - 110 > 0
}

test "a second towel, or a release of a hand or finger that has gone, changes nothing" {
  var flock = toweled_for(each(0, 50, 170, 500))
  before = copy flock
  flock.touch(:rosa, each<Touch>(:towel, :let_go, :warm(false)))
  expect flock == before
}

test "the towel goes on when its bird is moved, rebalanced or traded" {
  var flock = toweled_for(each(0, 50, 170, 500))
  (move, pivot, stance) = each<(Move, Pivot, Stance)>(
    (:touch(:rosa, :slide_pivot(-5)), -5, :close),
    (:touch(:rosa, :place(4, :back)), 0, :back),
    (:touch(:skye, :place(0, :back)), 0, :close),
  )
  flock.make(move)
  run(edit flock, 5)
  var fresh = Bird()
  (fresh.pivot, fresh.stance) = (pivot, stance)
  rosa = flock.member(:rosa).bird
  expect (rosa.liquid, rosa.felt, rosa.warmth) == (fresh.liquid, fresh.felt, fresh.warmth)
  expect (rosa.pivot, rosa.stance, rosa.hand) == (pivot, stance, Hand.away)
}

test "the towel's bow is the player's, and there's none if no liquid has climbed" {
  var flock = climbing()
  flock.touch(:mango, :place(1, :back))
  for name in [Name.rosa, :mango] { flock.touch(name, :towel) }
  run(edit flock, 5)
  for name in [Name.rosa, :mango] { flock.touch(name, :towel) }
  cups = copy flock.cups
  run(edit flock, 5)
  expect flock.members[..2].map(it => it.diary.nods.map(nod => (nod.is_by_hand, nod.is_sip)))
    == [[(true, true), (true, true)], [(true, true), (true, false)]]
  expect flock.cups[0] == cups[0]
}

test "the other birds, the fan, the jar and the air go on as if there had been no towel" {
  var plain = climbing()
  plain.humidity = 55
  plain.fan = Fan { x: 285, is_on: true }
  plain.touch(:sunny, :cover)

  // Standing back keeps Rosa's bows from lowering the cup that she shares with Mango.
  plain.touch(:rosa, :place(0, :back))
  var toweled = copy plain
  toweled.touch(:rosa, :towel)
  for _ in 0..10 {
    run(edit plain, 1)
    run(edit toweled, 1)
    expect toweled.members[0] != plain.members[0] and toweled.members[1..] == plain.members[1..]
    expect (toweled.fan, toweled.jar, toweled.humidity, toweled.cups)
      == (plain.fan, plain.jar, plain.humidity, plain.cups)
  }
}

test "two birds that are toweled at different points of their rhythms race from the same start" {
  var flock = climbing()
  flock.touch(:rosa, :towel)
  run(edit flock, 7)
  flock.touch(:mango, :towel)
  run(edit flock, 20)
  for name in [Name.rosa, :mango] { flock.touch(name, :dunk) }
  run(edit flock, 40)
  [rosa, mango] = flock.members[..2].map(it => it.diary.nods.filter(nod => not nod.is_by_hand))
    else panic("there are two birds")
  expect rosa.size == 5 and rosa == mango[mango.size - 5..]
}

type Pause = Int where 0 <= it <= 600

type Step =
  | touch(Name, Touch)
  | weather(Percent, Fan)
  | pour(seats.CupNumber, Cup)
  | lift_jar
  | wait(Pause)

// This checks the rules against the bird as it's drawn, by trigonometry and numbers of its own.
fn check_tick(edit flock: Flock) {
  before = copy flock
  flock.tick()
  for i, member in flock.members {
    (was, now) = (before.members[i].bird, member.bird)
    (sin, cos) = (now.swing.tilt.to_radians().sin(), now.swing.tilt.to_radians().cos())
    expect -35.0 <= now.swing.tilt <= 80.0 and 0.0 < now.warmth.head < 34.0
    if now.liquid.belly > was.liquid.belly {
      expect 8.0 * sin - 26.0 * cos > F64(was.liquid.belly - 880) / 40.0 - 0.02
    }

    if now.felt.water > was.felt.water {
      seat = member.seat else panic("a bird got wet in the box")
      depth = F64(before.cups[seat / 2].water) / 1000.0
      expect (100.0 - 2.0 * F64(now.pivot)) * cos - 52.0 * sin < depth - 60.0 + 0.1
      expect now.stance == :close
    }
  }
}

test "whatever the player does, the rules hold for the birds as they're drawn" (steps: List<Step>) {
  var flock = full_table()
  for name in Name.all { flock.touch(name, :dunk) }
  for step in steps {
    match step {
      :touch(name, touch) => flock.touch(name, touch)
      :weather(humidity, fan) => {
        flock.humidity = humidity
        flock.fan = fan
      }
      :pour(number, cup) => flock.cups[number] = cup
      :lift_jar => flock.lift_jar()
      :wait(count) => for _ in 0..count { check_tick(edit flock) }
    }

    for _ in 0..100 { check_tick(edit flock) }
  }
}

test "the rules hold for six birds as they're drawn, while all are toweled at once" {
  var flock = climbing()
  for name in Name.all { flock.touch(name, :towel) }
  for _ in 0..1000 { check_tick(edit flock) }
  expect flock.members.all(it => it.bird.liquid.belly == 1000 and it.bird.felt.water == 0)
}

test "a toweled bird stays dry and upright, whatever is done to the rest of the table" (
  pivot: Pivot,
  moves: List<Move>,
) {
  var flock = climbing()
  for touch in [Touch.slide_pivot(pivot), Touch.towel] { flock.touch(:rosa, touch) }
  run(edit flock, 5)
  for move in moves {
    if move is not :touch(:rosa, _) { flock.make(move) }
    run(edit flock, 1)
    rosa = flock.member(:rosa).bird
    expect rosa.felt.water == 0 and rosa.liquid.belly == 1000 and 0.0 < rosa.swing.tilt < 8.0
  }
}
