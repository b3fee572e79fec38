// A cup on a stem, with the top of a bird's legs at y = 0.
import ../rules/shape
import ../rules/water { Cup, bowl_floor, bowl_radius, bowl_rim }
import ./frame { leg_length }

// The bowl is as wide as the rules say, but its sides curve in over this much of its depth.
const curve_depth = 28.0

// The height at which a bowl that's cut off at `top` starts to curve in, and how far along the
// whole bowl's curve that is, from 0 at the wall to 1 at the middle of the floor.
fn curve_start(top: F64) -> (F64, F64) {
  depth = min(top - F64(bowl_floor), curve_depth)
  (F64(bowl_floor) + depth, 1.0 - (depth / curve_depth).sqrt())
}

fn half_width(height: F64) -> Text {
  (_, along) = curve_start(height)
  (F64(bowl_radius) * (1.0 - along * along)).to_fixed(2)
}

// The bowl, from the height `top` down.
fn bowl(top: F64) -> Text {
  (start, along) = curve_start(top)
  (side, bend) = (half_width(top), (F64(bowl_radius) * (1.0 - along)).to_fixed(2))
  (top_y, start_y, floor_y) = ((-top).to_fixed(2), (-start).to_fixed(2), -bowl_floor)
  "M -{side} {top_y} V {start_y} Q -{bend} {floor_y} 0 {floor_y} Q {bend} {floor_y} {side} {start_y} V {top_y}"
}

pub view Coupe(cup: Cup) {
  live level = F64(cup.surface()) / F64(shape.fine)

  <ellipse class="spill" cy={leg_length + 8} rx="58" ry="8"/>
  <path
    class="stem"
    d="M -16 {-bowl_floor} Q -3 66 -3 84 V {leg_length - 20} Q -4 {leg_length - 5} -42 {leg_length} H 42 Q 4 {leg_length - 5} 3 {leg_length - 20} V 84 Q 3 66 16 {-bowl_floor}"
  />
  if cup.water > 0 {
    <path class="water" d="{bowl(@level)} Z"/>
    <path
      class="waterline"
      d="M -{half_width(@level)} {(-@level).to_fixed(2)} H {half_width(@level)}"
    />
  }
  <path class="bowl" d={bowl(F64(bowl_rim))}/>
  <path class="gleam" d="M -59 20 v 10 q 1 14 20 19"/>
}
