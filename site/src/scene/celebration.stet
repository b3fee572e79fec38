// A burst of confetti over each bird of a puzzle that's solved, with stars in it if it earned one.
import ../rules/attempt { Attempt }
import ../rules/seats
import ./frame { pivot_y }

const star = "M 0 -13 L 3.8 -4.6 L 12.4 -4 L 5.8 2 L 7.6 10.5 L 0 6 L -7.6 10.5 L -5.8 2 L -12.4 -4 L -3.8 -4.6 Z"

pub view Celebration(attempt: Attempt) {
  live has_star = attempt.puzzle.earns_star(attempt.changes())

  for member in attempt.flock().members {
    seat = member.seat else continue
    <g
      class="celebration {member.name.name}"
      transform="translate({seats.feet_x(seat, member.bird.stance)} {pivot_y - 70})"
    >
      for i in -5..=5 {
        <g transform="rotate({i * 11}) translate(0 {if i % 2 == 0 { -135 } else { -105 }})">
          <g class="piece" style.animation-delay="{i * i * 12}ms">
            if @has_star and i % 2 == 0 {
              <path class="gold" d={star}/>
            } else {
              <rect x="-3.5" y="-8" width="7" height="16" rx="3"/>
            }
          </g>
        </g>
      }
    </g>
  }
}
