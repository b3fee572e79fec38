// The bell jar, which covers one bird and mists up as the air gets damp. It's drawn facing right,
// with the top of that bird's legs at the origin.
import ../play
import ../rules/flock { Jar, Member }
import ../rules/seats
import ../rules/water { Stance, bowl_floor, bowl_radius, bowl_rim }
import ./frame { leg_length }

// The front wall is over the middle of the cup when the bird is close. That's the only place that
// neither it nor its neighbor reaches in a bow.
const front = Stance.close.distance
const back = -108
const middle = (front + back) / 2

// The jar has an opening for the cup, which clears the bowl by this much.
const gap = 7
const opening_top = -bowl_rim - gap

// From the table at the back, over the top, and down to the opening.
const upper_wall = "M {back} {leg_length} V -80 C {back} -160 {middle - 70} -198 {middle} -198 S {front} -160 {front} -80 V {opening_top}"

pub view BellJar(jar: Jar, member: Member) {
  seat = member.seat else return
  (stance, facing) = (member.bird.stance, seats.facing(seat))

  // The lower wall follows the near side of the bowl, and comes down just outside the cup's foot.
  (side, foot) = (stance.distance - bowl_radius - gap, stance.distance - 52)
  lower_wall = "{side} {-bowl_rim} V 32 Q {side} 51 {foot} {1 - bowl_floor} V {leg_length}"
  glass = "{upper_wall} H {side + gap} Q {side} {opening_top} {lower_wall} Z"
  mist = ((jar.humidity - 0.4) / 0.5).clamp(0.0, 1.0)

  <g transform="translate({seats.feet_x(seat, stance)} {frame.pivot_y}) scale({facing} 1)">
    <g
      class="jar"
      class.locked={not play.can_arrange}
      role="presentation"
      on.click={play.toggle_jar(jar.over)}
    >
      <title>
        {if play.can_arrange { "Click to lift the jar" } else { "Locked" }}
      </title>
      <circle class="glass" cx={middle} cy="-211" r="13"/>
      <path class="glass pane" d={glass}/>
      <g class="mist" opacity={mist.to_fixed(2)}>
        <path d={glass}/>
        <Droplets side={side}/>
      </g>
      <path class="wall" d={upper_wall}/>
      <path class="wall" d="M {lower_wall}"/>
      <path class="gleam" d="M -90 60 V -80 Q -88 -140 -40 -167"/>
      <rect
        class="glass"
        x={back - 5}
        y={leg_length - 5}
        width={foot - back + 10}
        height="9"
        rx="4"
      />
      <text transform="translate({middle} -162) scale({facing} 1)">
        "{(jar.humidity * 100.0).to_fixed(0)}% humid"
      </text>
    </g>
  </g>
}

// `side` is the near side of the opening, where there's no glass for them to form on.
view Droplets(side: Int) {
  for i in 0..44 {
    (x, y) = (middle + i * i * 53 % 229 - 114, i * 61 % 290 - 120)
    if x > side - gap and y > opening_top - gap { continue }
    <ellipse cx={x} cy={y} rx={1.5 + F64(i % 3) * 0.7} ry={2 + i % 3}/>
  }
}
