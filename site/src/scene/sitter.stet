// A bird in its seat, with the places where it can be gripped and the finger or towel that's on it.
import ../gestures { Part }
import ../play
import ../rules/flock { Member, Name }
import ../rules/mood
import ../rules/opening
import ../rules/seats { Seat }
import ../rules/shape { belly_center }
import ../rules/ticks
import ./effects { Finger, Splash, Towel, Vapor }
import ./flamingo { Flamingo }
import ./frame { leg_length, pivot_y }

pub view Sitter(member: Member, seat: Seat) {
  live bird = member.bird
  live x = seats.feet_x(seat, @bird.stance)
  live name = member.name

  <g class="bird {@name.name}" transform="translate({@x} {pivot_y}) scale({seats.facing(seat)} 1)">
    if play.selected == @name {
      <ellipse class="selection" cx="4" cy={leg_length} rx="52" ry="10"/>
    }
    <Handle name={@name} part={:legs} outline="M -50 80 h 100 v 125 h -100 Z"/>
    <Flamingo bird={@bird}>
      if @bird.is_warmed {
        <Finger at="translate(0 {-belly_center.up}) rotate(28) translate(0 30)"/>
      }
      if @bird.is_toweled() {
        <Towel is_rubbing={@bird.liquid.raised() == 0}/>
      } else if @bird.hand != :away {
        <Finger at="translate(-8 -122) rotate(125) translate(0 10)"/>
      }
      <Handle
        name={@name}
        part={:head}
        outline="M -30 -25 L -50 -130 Q 0 -190 70 -140 V -85 L 30 -25 Z"
      />
      <Handle name={@name} part={:belly} outline="M -85 15 H 44 V 104 H -85 Z"/>
    </Flamingo>
    <Vapor bird={@bird} rate={@bird.evaporation(play.flock.air_around(member))}/>
    <Handle name={@name} part={:pivot} outline="M -24 -22 h 48 v 42 h -48 Z"/>
  </g>
  if member.diary.last_splash is some(splash) {
    <g
      class={@name.name}
      transform="translate({seats.feet_x(splash.seat, :close)} {pivot_y}) scale({seats.facing(splash.seat)} 1)"
    >
      <Splash
        seconds={ticks.to_seconds(play.flock.now - splash.tick)}
        cup={play.flock.cups[seats.cup_of(splash.seat)]}
      />
    </g>
  }
  if needs_coaching(member) { <Coach x={@x} facing={seats.facing(seat)}/> }
}

table hint(part: Part) -> Str {
  :head  => "Drag to tip, or click to flick"
  :belly => "Hold to warm"
  :pivot => "Drag up or down to slide the pivot"
  :legs  => "Drag to move"
}

view Handle(name: Name, part: Part, outline: Literal) {
  live is_locked = gestures.is_locked(:bird(name, part))

  <path
    class="handle grip-{part.name}"
    class.locked={@is_locked}
    d={outline}
    on.pointerdown={gestures.aim_at(:bird(name, part))}
  >
    <title>
      {if @is_locked { "Locked" } else { hint(part) }}
    </title>
  </path>
}

fn needs_coaching(member: Member) -> Bool {
  not play.is_in_puzzle
    and member.name == opening.newcomer
    and play.selected == member.name
    and member.bird.stance == :close
    and member.diary.last_splash is none
    and mood.of(play.flock, member) is :dry | :in_hand
}

view Coach(x: Int, facing: Int) {
  <g class="coach" transform="translate({x} {pivot_y})">
    <path
      transform="scale({facing} 1)"
      d="M 72 -132 A 150 150 0 0 1 142 -34 m -15 -11 l 15 13 l 6 -19"
    />
    <text x={facing * 150} y="-172">"Drag my head into the cup"</text>
  </g>
}
