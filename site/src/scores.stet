// The player's best at each puzzle, which the browser keeps.
import storage
import ./rules/puzzles { Puzzle }
import ./rules/records { Records }

live saved = storage.slot("puzzles", Records())

// The page keeps its own too, so that they last for this visit even if saving fails.
var this_visit = Records()

pub fn best(puzzle: Puzzle) -> Size? {
  [@saved.value.best(puzzle), @this_visit.best(puzzle)].filter_map(it => it).min()
}

pub fn note_solved(puzzle: Puzzle, changes: Size) {
  @this_visit.note_solved(puzzle, changes)
  @saved.change(records => records.note_solved(puzzle, changes))
}
