// A puzzle that's being played: the player's set-up, and the trial of it once Go is pressed.
import ./flock { Flock, Move, Name }
import ./puzzles { Puzzle }
import ./ticks
import ./verdict { Shortfall }

pub const trial_seconds = 60
const trial_ticks = trial_seconds * ticks.per_second

pub type Phase = setting_up | running | finished

// A trial runs on a copy of the set-up, which is left as it was to come back to.
pub type Attempt {
  pub readonly puzzle: Puzzle,
  pub readonly set_up: Flock,
  pub readonly trial: Flock? = none,
}

pub fn Attempt.new(puzzle: Puzzle) -> Attempt { Attempt { puzzle, set_up: puzzle.own_table() } }

pub fn Attempt.phase(self) -> Phase {
  if @trial is none { return :setting_up }
  if @flock().now < trial_ticks { :running } else { :finished }
}

// The table that's in sight.
pub fn Attempt.flock(self) -> read Flock {
  if @trial is some(trial) { trial } else { @set_up }
}

pub fn Attempt.changes(self) -> Int { @puzzle.changes_in(@set_up) }

// This rounds up, so that it's 0 only once the trial is over.
pub fn Attempt.seconds_left(self) -> Int { (trial_ticks - @flock().now).ceil_div(ticks.per_second) }

// Returns none until there's a verdict, and then an empty list if the puzzle is solved.
pub fn Attempt.shortfalls(self) -> List<Shortfall>? {
  if @phase() != :finished { return none }
  verdict.shortfalls(@puzzle, verdict.counts_on(@flock()))
}

pub fn Attempt.is_solved(self) -> Bool { @shortfalls()?.is_empty() == true }

pub fn Attempt.allows(self, move: Move) -> Bool {
  if @trial is not none { return false }
  match move {
    :touch(name, :place(_, _)) => @set_up.member(name).seat is not none
    :touch(_, :slide_pivot(_) | :cover) | :lift_jar | :set_fan(_) => true
    else => false
  }
}

pub fn Attempt.make(edit self, move: Move) {
  if @allows(move) { @set_up.make(move) }
}

pub fn Attempt.go(edit self) {
  if @trial is not none { return }
  var trial = @set_up
  for name in Name.all { trial.touch(name, :dunk) }
  @trial = trial
}

pub fn Attempt.tick(edit self) {
  if @phase() == :running and edit @trial is some(trial) { trial.tick() }
}

pub fn Attempt.return_to_set_up(edit self) { @trial = none }
