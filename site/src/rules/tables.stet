// The player's own table, and any puzzle that has taken its place on the page.
import ./attempt { Attempt }
import ./carries { Carries, Placing, Step }
import ./flock { Flock, Move, Name }
import ./puzzles { Puzzle }

// `carries` is for the table that's in sight. When another takes its place, or a trial begins, it
// starts afresh, and a bird that was being carried stays where she is.
pub type Tables {
  pub readonly own: Flock,
  pub readonly attempt: Attempt? = none,
  carries: Carries = Carries(),
}
  // Nothing done in a puzzle changes the player's own table, and nor does opening or leaving one.
  claim every pub method {
    if old @attempt is not none or @attempt is not none { identical(@own, old @own) }
  }

pub fn Tables.new(take own: Flock) -> Tables { Tables { own } }

// The table that's in sight.
pub fn Tables.flock(self) -> read Flock {
  if @attempt is some(attempt) { attempt.flock() } else { @own }
}

pub fn Tables.allows(self, move: Move) -> Bool { @attempt?.allows(move) else true }

pub fn Tables.make(edit self, move: Move) { @apply(:make(move)) }
pub fn Tables.carry(edit self, to: Placing) { @apply(:carry(to)) }
pub fn Tables.drop(edit self, name: Name) { @apply(:drop(name)) }

fn Tables.apply(edit self, step: Step) {
  if edit @attempt is some(attempt) {
    @carries.apply(edit attempt, step)
  } else {
    @carries.apply(edit @own, step)
  }
}

// Time stands still in a puzzle, except during a trial.
pub fn Tables.has_time(self) -> Bool { @attempt is none or @attempt?.phase() == :running }

pub fn Tables.tick(edit self) {
  if edit @attempt is some(attempt) { attempt.tick() } else { @own.tick() }
}

pub fn Tables.open(edit self, puzzle: Puzzle) {
  self = Tables { own: @own, attempt: Attempt(puzzle) }
}

// No move changes a trial, so a carry couldn't be taken back once it has begun.
pub fn Tables.go(edit self) {
  if edit @attempt is some(attempt) {
    attempt.go()
    @carries = Carries()
  }
}

pub fn Tables.return_to_set_up(edit self) {
  if edit @attempt is some(attempt) { attempt.return_to_set_up() }
}

pub fn Tables.leave(edit self) {
  claim @attempt is none

  self = Tables { own: @own }
}
