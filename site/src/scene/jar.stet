// The bell jar, which covers one bird and its side of the cup, and mists up as the air gets damp.
import ../play
import ../rules/flock { Jar, Member }
import ../rules/seats
import ./frame { leg_length, pivot_y }

const dome =
  "M -130 {leg_length} V -80 C -130 -160 -70 -198 0 -198 S 130 -160 130 -80 V {leg_length} Z"

// The middle of the jar is this far ahead of the bird's feet.
const offset = 22

pub view BellJar(jar: Jar, member: Member) {
  seat = member.seat else return
  x = seats.feet_x(seat, member.bird.stance) + seats.facing(seat) * offset
  mist = ((jar.humidity - 0.4) / 0.5).clamp(0.0, 1.0)

  <g transform="translate({x} {pivot_y})">
    <g class="jar" role="presentation" on.click={play.toggle_jar(jar.over)}>
      <title>"Click to lift the jar"</title>
      <circle class="glass" cy="-211" r="13"/>
      <path class="glass" d={dome}/>
      <g class="mist" opacity={mist.to_fixed(2)}>
        <path d={dome}/>
        <Droplets/>
      </g>
      <path class="gleam" d="M -112 60 V -80 Q -110 -140 -62 -167"/>
      <rect class="glass" x="-135" y={leg_length - 5} width="270" height="9" rx="4"/>
      <text y="-162">"{(jar.humidity * 100.0).to_fixed(0)}% humid"</text>
    </g>
  </g>
}

view Droplets() {
  for i in 0..44 {
    <ellipse
      cx={i * i * 53 % 229 - 114}
      cy={i * 61 % 290 - 120}
      rx={1.5 + F64(i % 3) * 0.7}
      ry={2 + i % 3}
    />
  }
}
