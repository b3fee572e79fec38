// A phone hasn't room for all the cups. This says which one to show, and the styles do the rest.
import ./gestures
import ./play
import ./rules/flock { Flock }
import ./rules/seats { CupNumber }

pub type Lean = neither | left | right

pub var cup: CupNumber = 1

// The jar of a bird that stands back reaches past its cup's share of the picture, so the camera
// moves a little that way.
pub live lean = lean_at(@cup, play.flock)

fn lean_at(number: CupNumber, flock: Flock) -> Lean {
  jar = flock.jar else return :neither
  member = flock.member(jar.over)
  seat = member.seat else return :neither
  if seats.cup_of(seat) != number or member.bird.stance == :close { return :neither }
  if seats.facing(seat) > 0 { :left } else { :right }
}

// It waits for a drag to end, since moving the picture would move the place that's being pointed
// at.
task follow_player {
  run while not gestures.is_gripping
  restart on play.current_cup

  if play.current_cup is some(number) { @cup = number }
}
