// A glass flamingo, facing right, with the top of its legs at the origin.
import ../rules/bird { Bird }
import ../rules/liquid { Liquid }
import ../rules/shape { beak_tip, belly_center, belly_radius, head_center, head_radius, neck_end }
import ../rules/warmth
import ../rules/water
import ./frame { leg_length }

// The neck is in two parts: a stub that's in the pool, and the column that the liquid climbs.
const stub = "M {neck_end.ahead} {-neck_end.up} Q 0 78 0 {-belly_center.up}"
const column = "M 0 {-belly_center.up} V 0 C 0 -20 11 -34 5 -54 C -1 -73 -25 -82 -24 -103 C -23 -118 -14 -124 -5 -124"

const at_belly = "translate({belly_center.ahead} {-belly_center.up})"
const at_head = "translate({head_center.ahead} {-head_center.up})"
const tip = "{beak_tip.ahead} {-beak_tip.up}"

// `children` are drawn on the body, and turn with it.
pub view Flamingo(bird: Bird, children: view()) {
  live tilt = bird.swing.tilt

  <Legs/>
  <g
    class="body"
    transform="rotate({@tilt.to_fixed(2)}) translate(0 {bird.pivot * shape.notch_length})"
  >
    <circle
      transform={at_belly}
      r="70"
      fill="url(#heat)"
      opacity={glow(bird.warmth.belly - warmth.room)}
    />
    <circle
      transform={at_head}
      r="46"
      fill="url(#chill)"
      opacity={glow(warmth.room - bird.warmth.head)}
    />
    <Plumes/>
    <Belly liquid={bird.liquid} tilt={@tilt}/>
    <Neck liquid={bird.liquid} is_uncovered={bird.is_uncovered()}/>
    <Head liquid={bird.liquid} tilt={@tilt} felt={bird.felt}/>
    <rect class="collar" x="-7.5" y="-14" width="15" height="28" rx="3"/>
    children()
  </g>
  <circle class="pin" r="6.5"/>
}

fn glow(degrees: F64) -> Text { (degrees / 5.0).clamp(0.0, 1.0).to_fixed(2) }

// The part of a ball about the origin that's below a level surface, `level` above its middle.
fn pool(radius: F64, level: F64) -> Text {
  half_width = (radius * radius - level * level).sqrt().to_fixed(2)
  is_deep = if level > 0.0 { 1 } else { 0 }
  y = (-level).to_fixed(2)
  "M -{half_width} {y} A {radius} {radius} 0 {is_deep} 0 {half_width} {y} Z"
}

view Legs() {
  <ellipse class="spill" cy={leg_length + 8} rx="62" ry="9"/>
  <path class="leg far" d="M 0 0 L -14 70 L -44 112 L 8 132 l 9 11"/>
  <path class="leg" d="M 0 0 L 12 70 L 4 122 L 6 {leg_length - 5}"/>
  <circle class="knee" cx="4" cy="122" r="5"/>
  <path class="foot" d="M -26 {leg_length} q 2 -8 32 -9 q 30 1 36 9 Z"/>
}

view Plumes() {
  <g class="plumes" transform={at_belly}>
    for turn in [-20, 2, 24] {
      <path
        transform="rotate({turn})"
        d="M -32 -12 Q -58 -21 -84 -12 Q -66 10 -34 8 Q -35 -2 -32 -12"
      />
    }
  </g>
}

view Belly(liquid: Liquid, tilt: F64) {
  live level = F64(liquid.surface()) / F64(shape.fine)

  // Turning this back by the tilt keeps the pool level, and the light in one place.
  <g class="belly" transform="{at_belly} rotate({(-tilt).to_fixed(2)})">
    <circle class="hollow" r={belly_radius}/>
    <path class="liquid belly-pool" d={pool(F64(belly_radius) - 2.0, @level)}/>
    <circle class="glass" r={belly_radius}/>
    <path class="gleam" d="M -25 -11 A 27 27 0 0 1 -9 -26 M 24 14 A 28 28 0 0 1 17 22"/>
  </g>
}

view Neck(liquid: Liquid, is_uncovered: Bool) {
  <path class="tube" d="{stub} {column}"/>
  <path class="bore" d="{stub} {column}"/>
  if not is_uncovered or liquid.neck > 0 { <path class="column" d={stub}/> }
  <Column units={liquid.neck}/>
  if is_uncovered and liquid.neck > 0 { <path class="bubbles" d={column}/> }
}

view Column(units: Int) {
  <path
    class="column neck-column"
    d={column}
    pathLength={liquid.neck_capacity}
    stroke-dasharray="{units} {2 * liquid.neck_capacity}"
  />
}

fn head_level(units: Int) -> F64 { 29.0 * F64(units) / F64(liquid.head_capacity) - 15.0 }

fn wetness(felt: water.Felt) -> Text {
  (F64(felt.water) / F64(water.felt_capacity)).sqrt().to_fixed(2)
}

view Head(liquid: Liquid, tilt: F64, felt: water.Felt) {
  live beak = "M 23 -134 C 38 -135 54 -127 53.5 -110 L {tip} C 47 -109 39 -113 26 -113 Z"
  live cap = "M -8 -128 A 19 19 0 0 1 29 -122 Q 12 -135 -8 -128"

  <path class="felt" d="{@beak} {@cap}"/>
  <g transform="{at_head} rotate({(-tilt).to_fixed(2)})">
    <circle class="hollow" r={head_radius}/>
    if liquid.head > 0 {
      <path class="liquid head-pool" d={pool(F64(head_radius) - 2.0, head_level(liquid.head))}/>
    }
    <circle class="glass" r={head_radius}/>
  </g>
  <path class="felt" d={@cap}/>
  <path class="felt wet" d="{@beak} {@cap}" opacity={wetness(felt)}/>
  <path class="beak-tip" d="M 47 -127 Q 54 -121 53.5 -110 L {tip} Q 48 -107 41 -111 Z"/>
  <circle class="eye" cx="17" cy="-123" r="4.6"/>
  <circle class="pupil" cx="18" cy="-123" r="2.3"/>
}
