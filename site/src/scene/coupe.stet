// A cup on a stem, with the top of a bird's legs at y = 0.
import ../rules/shape
import ../rules/water { Cup, bowl_floor, bowl_radius, bowl_rim }
import ./frame { leg_length }

const corner = 14

// The bowl, from the height `top` down. It's drawn as wide as the rules say, with round corners.
fn bowl(top: F64) -> Text {
  (side, floor) = (bowl_radius, -bowl_floor)
  round = min(F64(floor) + top, F64(2 * corner))
  y = F64(floor) - round
  "M {-side} {(-top).to_fixed(2)} V {y} Q {-side} {floor} 0 {floor} Q {side} {floor} {side} {y} V {(-top).to_fixed(2)}"
}

pub view Coupe(cup: Cup) {
  live level = F64(cup.surface()) / F64(shape.fine)

  <ellipse class="spill" cy={leg_length + 8} rx="58" ry="8"/>
  <path
    class="stem"
    d="M -16 {-bowl_floor} Q -3 66 -3 84 V {leg_length - 20} Q -4 {leg_length - 5} -42 {leg_length} H 42 Q 4 {leg_length - 5} 3 {leg_length - 20} V 84 Q 3 66 16 {-bowl_floor}"
  />
  if cup.water > 0 {
    <path class="water" d="{bowl(@level)} Z"/>
    <path class="waterline" d="M {-bowl_radius} {(-@level).to_fixed(2)} H {bowl_radius}"/>
  }
  <path class="bowl" d={bowl(F64(bowl_rim))}/>
  <path class="gleam" d="M -59 20 v 10 q 1 14 20 19"/>
}
