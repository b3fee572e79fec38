// The picture of the table, with everything on it.
import ../camera
import ../gestures
import ../play
import ../rules/seats
import ./backdrop { Backdrop }
import ./celebration { Celebration }
import ./coupe { Coupe }
import ./fan { CeilingFan }
import ./frame { pivot_y }
import ./jar { BellJar }
import ./paints { Paints }
import ./sitter { Sitter }

pub view Stage() {
  <div id="picture" class="stage at-cup-{camera.cup} lean-{camera.lean.name}">
    <svg
      viewBox="0 0 {frame.width} {frame.height}"
      role="img"
      aria-label="The table"
      class.gripping={gestures.is_gripping}
      on.pointerdown={gestures.press(event)}
      on.pointermove={gestures.move(event)}
      on.pointerup={gestures.lift(event)}
      on.pointercancel={gestures.cancel(event)}
      // Not every browser heeds touch-action on the parts of an SVG.
      on.touchmove={if gestures.is_gripping { event.prevent_default() }}
      // A long press on a belly would otherwise open a menu.
      on.contextmenu={if gestures.is_gripping { event.prevent_default() }}
    >
      <Paints/>
      <Backdrop/>
      <CeilingFan fan={play.flock.fan}/>
      for member in play.flock.members {
        if member.seat is some(seat) { <Sitter member={member} seat={seat}/> }
      }
      for number in 0..seats.cup_count {
        <g
          class="cup cup-{number}"
          class.locked={play.is_in_puzzle}
          role="presentation"
          transform="translate({seats.cup_x(number)} {pivot_y})"
          on.click={play.pour(number, 100)}
        >
          <title>
            {if play.is_in_puzzle { "Locked" } else { "Click to fill the cup" }}
          </title>
          <Coupe cup={play.flock.cups[number]}/>
        </g>
      }
      if play.attempt is some(attempt) and attempt.is_solved() { <Celebration attempt={attempt}/> }
      if play.flock.jar is some(jar) {
        <BellJar key={jar.over.name} jar={jar} member={play.flock.member(jar.over)}/>
      }
    </svg>
  </div>
  <nav aria-label="Cups">
    for number in 0..seats.cup_count {
      <button
        aria-label="See the {seats.cup_name(number).lower_ascii()}"
        aria-pressed={camera.cup == number}
        on.click={play.turn_to(number)}
      >
        {seats.cup_name(number)}
      </button>
    }
  </nav>
}
