// All that never moves: a lagoon at sunset, seen through three arches, and the table.
import ../rules/seats
import ./frame { height, table_y, width }

const horizon = 345
const sill = 452

// The table goes on past both ends of the picture, so that a jar there has it to stand on.
const overhang = 50

pub view Backdrop() {
  <svg width={width} height={height} aria-hidden="true">
    <Sky/>
    <Lagoon/>
    <Wall/>
  </svg>
  <rect
    x={-overhang}
    y={sill + 22}
    width={width + 2 * overhang}
    height={height - sill - 22}
    fill="url(#tabletop)"
  />
  <path
    class="table-edge"
    d="M {-overhang} {sill + 22} H {width + overhang} M {-overhang} {table_y + 32} H {width + overhang}"
  />
}

view Sky() {
  <rect width={width} height={horizon} fill="url(#sky)"/>
  for i in 0..46 {
    <circle
      class="star"
      cx={i * i * 211 % width}
      cy={40 + i * 73 % 130}
      r={0.8 + F64(i % 3) * 0.45}
    />
  }
  <path class="moon" d="M 1530 118 a 21 21 0 1 0 21 30 a 19 19 0 0 1 -21 -30"/>
  <ellipse cx={width / 2} cy={horizon} rx="520" ry="210" fill="url(#sunglow)"/>
  <circle class="sun" cx={width / 2} cy={horizon - 20} r="112"/>
  <path
    class="cloud"
    d="M 90 236 h 190 m -130 18 h 210 M 620 212 h 150 m 170 26 h 170 m -110 -17 h 90"
  />
  <path class="cloud" d="M 1250 240 h 220 m -110 18 h 230"/>
  for i, (x, y) in [(300, 128), (334, 141), (362, 122), (392, 150)] key i {
    <path class="far-bird" d="M {x} {y} q 6 -7 11 0 q 5 -7 11 0"/>
  }
}

view Lagoon() {
  <path
    class="far-shore"
    d="M 0 {horizon} v -26 q 90 -22 190 0 t 200 6 t 230 20 Z M {width} {horizon} v -34 q -110 -18 -220 8 t -200 8 t -190 18 Z"
  />
  <Palm x={72} lean={1}/>
  <Palm x={1642} lean={-1}/>
  <rect y={horizon} width={width} height={sill - horizon} fill="url(#lagoon)"/>
  for i in 0..8 {
    half = 118 - i * 12
    <path
      class="glitter"
      d="M {width / 2 - half + i % 2 * 16 - 8} {horizon + 6 + i * 12} h {2 * half}"
    />
  }
}

view Palm(x: Int, lean: Int) {
  <g class="palm" transform="translate({x} {horizon}) scale({lean} 1)">
    <path d="M -6 0 Q -4 -90 20 -150 h 5 Q 6 -90 6 0 Z"/>
    for turn in [-175, -135, -95, -55, -18, 22] {
      <path
        transform="translate(22 -150) rotate({turn})"
        d="M 0 0 q 34 -20 66 10 q -34 -16 -66 -10"
      />
    }
  </g>
}

fn arch(cup: seats.CupNumber) -> Text {
  "M {seats.cup_x(cup) - 262} {sill} V 250 a 262 205 0 0 1 524 0 V {sill} Z"
}

view Wall() {
  live arches = "{arch(0)} {arch(1)} {arch(2)}"

  <path class="wall" fill-rule="evenodd" d="M 0 0 H {width} V {height} H 0 Z {@arches}"/>
  <path class="arches" d={@arches}/>
}
