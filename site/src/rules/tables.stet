// The player's own table, and any puzzle that has taken its place on the page.
import ./attempt { Attempt }
import ./flock { Flock, Move }
import ./puzzles { Puzzle }

pub type Tables { pub readonly own: Flock, pub readonly attempt: Attempt? = none }
  // Nothing done in a puzzle changes the player's own table, and nor does opening or leaving one.
  claim every pub method {
    if old @attempt is not none or @attempt is not none { identical(@own, old @own) }
  }

pub fn Tables.new(take own: Flock) -> Tables { Tables { own } }

// The table that's in sight.
pub fn Tables.flock(self) -> read Flock {
  if @attempt is some(attempt) { attempt.flock() } else { @own }
}

pub fn Tables.allows(self, move: Move) -> Bool { @attempt?.allows(move) else true }

pub fn Tables.make(edit self, move: Move) {
  if edit @attempt is some(attempt) { attempt.make(move) } else { @own.make(move) }
}

// Time stands still in a puzzle, except during a trial.
pub fn Tables.has_time(self) -> Bool { @attempt is none or @attempt?.phase() == :running }

pub fn Tables.tick(edit self) {
  if edit @attempt is some(attempt) { attempt.tick() } else { @own.tick() }
}

pub fn Tables.open(edit self, puzzle: Puzzle) { @attempt = Attempt(puzzle) }

pub fn Tables.go(edit self) {
  if edit @attempt is some(attempt) { attempt.go() }
}

pub fn Tables.return_to_set_up(edit self) {
  if edit @attempt is some(attempt) { attempt.return_to_set_up() }
}

pub fn Tables.leave(edit self) {
  claim @attempt is none

  @attempt = none
}
