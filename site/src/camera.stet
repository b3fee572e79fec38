// A phone has room for only one cup and its two birds. This says which, and the styles do the rest.
import ./gestures
import ./play
import ./rules/seats { CupNumber }

pub var cup: CupNumber = 1

// It waits for a drag to end, since moving the picture would move the place that's being pointed
// at.
task follow_player {
  run while not gestures.is_gripping
  restart on play.current_cup

  if play.current_cup is some(number) { @cup = number }
}
