import ./bird { Bird }
import ./flock { Fan }

// Each seated bird's name, seat and pivot, then the cups' levels and the humidity.
fn describe(puzzle: Puzzle) -> Text {
  flock = puzzle.own_table()
  birds = flock.members.filter_map(it => "{it.name.label} {try it.seat} {it.bird.pivot}")
  cups = flock.cups.map(cup => "{cup.percent()}")
  "{birds.join(", ")}; {cups.join(" ")}; {flock.humidity}"
}

test describe {
  :hurry_up   => "Rosa 0 0; 100 100 100; 40"
  :last_drops => "Sunny 2 0; 58 58 58; 40"
  :in_step    => "Rosa 0 -3, Mango 1 1; 100 100 100; 40"
  :monsoon    => "Rosa 0 0, Mango 1 0, Sunny 2 0; 100 100 100; 80"
  :staircase  => "Rosa 0 0, Mango 1 0, Sunny 2 0, Minty 3 0, Skye 4 0, Violet 5 0; 100 100 100; 40"
}

test "a puzzle begins with new birds close to their cups, no fan, no jar and no changes" {
  puzzle = each(Puzzle.all)
  flock = puzzle.own_table()
  expect not flock.fan.is_on and flock.jar is none and puzzle.changes_in(flock) == 0
  for member in flock.members {
    var new_bird = Bird()
    new_bird.pivot = member.bird.pivot
    expect member.bird == new_bird
  }
}

test "a bird's place is one change and its notch is another, until they're put back" {
  puzzle = Puzzle.staircase
  var flock = puzzle.own_table()
  flock.touch(:rosa, :place(1, :close))
  expect puzzle.changes_in(flock) == 2
  flock.touch(:rosa, :place(1, :back))
  expect puzzle.changes_in(flock) == 2
  flock.touch(:rosa, :slide_pivot(1))
  flock.touch(:rosa, :slide_pivot(3))
  expect puzzle.changes_in(flock) == 3
  flock.touch(:rosa, :slide_pivot(0))
  flock.touch(:rosa, :place(0, :back))
  expect puzzle.changes_in(flock) == 1
  flock.touch(:rosa, :place(0, :close))
  expect puzzle.changes_in(flock) == 0
}

test "the fan is a change only while it's on, and the jar while it's down" {
  puzzle = Puzzle.hurry_up
  var flock = puzzle.own_table()
  flock.fan = Fan { x: 200 }
  expect puzzle.changes_in(flock) == 0
  flock.fan.is_on = true
  flock.touch(:rosa, :cover)
  expect puzzle.changes_in(flock) == 2
  flock.lift_jar()
  expect puzzle.changes_in(flock) == 1
}

test "the middle notch is a change for a bird that the puzzle puts on another" {
  var flock = Puzzle.in_step.own_table()
  flock.touch(:rosa, :slide_pivot(0))
  expect Puzzle.in_step.changes_in(flock) == 1
}
