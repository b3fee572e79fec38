// A phone has room for only one cup and its two birds. This says which, and the styles do the rest.
import ./gestures
import ./play
import ./rules/seats { CupNumber }

pub var cup: CupNumber = 1

live selected_seat = play.selected.map(name => play.flock.member(name).seat else 0)

// It waits for a drag to end, since moving the picture would move the place that's being pointed
// at.
task follow_selection {
  run while not gestures.is_gripping
  restart on @selected_seat

  if @selected_seat is some(seat) { @cup = seats.cup_of(seat) }
}

// Turns to a cup, and selects one of its birds, so that the tools work on one that can be seen.
pub fn turn_to(number: CupNumber) {
  @cup = number
  for seat in [2 * number + 1, 2 * number] {
    if play.flock.sitter(seat) is some(member) { play.select(member.name) }
  }
}
