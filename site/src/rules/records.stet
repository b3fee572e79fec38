// The fewest changes with which each puzzle has been solved. A star follows from that.
import json { Json }
import ./puzzles { Puzzle }

pub type Records { fewest: Map<Puzzle, Size> = Map() }
pub Records is Json

pub fn Records.new() -> Records { Records {} }

pub fn Records.best(self, puzzle: Puzzle) -> Size? { @fewest.get(puzzle) }

pub fn Records.note_solved(edit self, puzzle: Puzzle, changes: Size) {
  claim @best(puzzle) == min(changes, old @best(puzzle) else changes)
  claim every other: Puzzle { other == puzzle or @best(other) == old @best(other) }

  // No star is ever taken away.
  claim every other: Puzzle {
    if old @best(other) is some(before) and other.earns_star(before) {
      @best(other) is some(after) and other.earns_star(after)
    }
  }

  @fewest[puzzle] = min(changes, @best(puzzle) else changes)
}
