import ./flock { Fan }
import ./shape

fn fan_at(x: flock.FanSpot) -> Move { :set_fan(Fan { x, is_on: true }) }
fn pivot(name: Name, notch: shape.Pivot) -> Move { :touch(name, :slide_pivot(notch)) }

fn set_up(puzzle: Puzzle, moves: [Move]) -> Attempt {
  var attempt = Attempt(puzzle)
  for move in moves { attempt.make(move) }
  attempt
}

fn tried(take attempt: Attempt) -> Attempt {
  attempt.go()
  while attempt.phase() == :running { attempt.tick() }
  attempt
}

// The counts from left to right, the changes, and whether that solves it.
fn outcome(puzzle: Puzzle, moves: List<Move>) -> (List<Int>, Int, Bool) {
  attempt = tried(set_up(puzzle, moves))
  (
    verdict.counts_on(attempt.flock()).map(it => Int(it.sips)),
    attempt.changes(),
    attempt.is_solved(),
  )
}

// The birds' feet are at 135, 435, 705, 1005, 1275 and 1575.
test outcome {
  :hurry_up, []                                => ([9], 0, false)
  :hurry_up, [fan_at(135)]                     => ([20], 1, true)
  :last_drops, []                              => ([6], 0, false)
  :last_drops, [fan_at(705)]                   => ([5], 1, false)
  :last_drops, [pivot(:sunny, 2), fan_at(450)] => ([9], 2, true)
  :in_step, []                                 => ([11, 8], 0, false)
  :in_step, [fan_at(435)]                      => ([16, 17], 1, false)
  :in_step, [pivot(:mango, -3), fan_at(285)]   => ([19, 19], 2, true)
  :in_step, [fan_at(420)]                      => ([17, 17], 1, true)
  :monsoon, []                                 => ([1, 1, 1], 0, false)
  :monsoon, [pivot(:rosa, -3), fan_at(435)]    => ([4, 8, 4], 2, true)
  :staircase, []                               => ([9, 9, 9, 9, 9, 9], 0, false)
}

test "a staircase can begin with a bird that's under the jar, or one that stands back" {
  first = each(Move.touch(:rosa, :cover), Move.touch(:rosa, :place(0, :back)))
  moves: List<Move> = [first, pivot(:mango, 3), pivot(:sunny, 1), fan_at(1575)]
  expect outcome(:staircase, moves) == ([0, 7, 8, 9, 11, 20], 4, true)
  expect tried(set_up(:staircase, moves)).flock().member(:rosa).bird.felt.water == 0
}

test "a fanned Sunny nods more over the last drops, though she sips less" {
  nods = [set_up(:last_drops, []), set_up(:last_drops, [fan_at(705)])].map(
    it => tried(it).flock().member(:sunny).diary.nods.size
  )
  expect nods[1] > nods[0]
}

test "a trial is 12,000 ticks long, has no verdict before the last, and then is frozen" {
  var attempt = Attempt(:hurry_up)
  attempt.tick()
  expect attempt == Attempt(:hurry_up) and attempt.seconds_left() == 60
  attempt.go()
  for _ in 0..11_999 { attempt.tick() }
  expect attempt.shortfalls() is none and attempt.seconds_left() == 1
  attempt.tick()
  expect attempt.shortfalls() == some([:too_few(:rosa, missing: 7)]) and attempt.seconds_left() == 0
  frozen = copy attempt
  attempt.tick()
  attempt.go()
  expect attempt == frozen
}

test "no hand, box, jug or weather changes a set-up" {
  move = each<Move>(
    :touch(:rosa, :dunk),
    :touch(:rosa, :flick),
    :touch(:rosa, :hold(70)),
    :touch(:rosa, :warm(true)),
    :touch(:rosa, :towel),
    :touch(:rosa, :put_away),
    :touch(:violet, :place(5, :close)),
    :set_humidity(0),
    :pour(0, 10),
  )
  expect set_up(:monsoon, [move]) == Attempt(:monsoon)
}

test "whatever is done before and during a trial, it ends as its set-up alone decides" (
  puzzle: Puzzle,
  before: List<Move>,
  during: List<Move>,
) {
  set_time_limit(120s)
  fresh = set_up(puzzle, before)
  var attempt = copy fresh
  attempt.go()
  for _ in 0..300 { attempt.tick() }
  attempt.return_to_set_up()
  expect attempt == fresh
  attempt.go()
  for move in during {
    attempt.make(move)
    for _ in 0..50 { attempt.tick() }
  }

  expect tried(attempt) == tried(fresh)
}
