// The picture of the table, with everything on it.
import ../play
import ../rules/flock { Member }
import ../rules/seats { Seat }
import ./backdrop { Backdrop }
import ./coupe { Coupe }
import ./flamingo { Flamingo }
import ./frame { pivot_y }
import ./paints { Paints }

pub view Stage() {
  <div class="stage">
    <svg viewBox="0 0 {frame.width} {frame.height}" role="img" aria-label="The table">
      <Paints/>
      <Backdrop/>
      for member in play.flock.members {
        if member.seat is some(seat) { <Sitter member={member} seat={seat}/> }
      }
      for number in 0..seats.cup_count {
        <g class="cup cup-{number}" transform="translate({seats.cup_x(number)} {pivot_y})">
          <Coupe cup={play.flock.cups[number]}/>
        </g>
      }
    </svg>
  </div>
}

view Sitter(member: Member, seat: Seat) {
  live x = seats.feet_x(seat, member.bird.stance)

  <g
    class="bird {member.name.name}"
    transform="translate({@x} {pivot_y}) scale({seats.facing(seat)} 1)"
  >
    <Flamingo bird={member.bird}></Flamingo>
  </g>
}
