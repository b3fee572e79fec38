// What's drawn around a bird: its vapor, its splash, and the player's finger and towel.
import ../rules/bird { Bird }
import ../rules/shape { head_center }
import ../rules/water { Cup }

// Wisps rise from wherever the head is, and are fainter when less is evaporating.
pub view Vapor(bird: Bird, rate: F64) {
  if rate == 0.0 { return }

  (ahead, up) = (F64(head_center.ahead), F64(head_center.up - bird.pivot * shape.notch_length))
  angle = bird.swing.tilt.to_radians()
  x = ahead * angle.cos() + up * angle.sin()
  y = ahead * angle.sin() - up * angle.cos()

  <g
    class="vapor"
    transform="translate({x.to_fixed(1)} {y.to_fixed(1)})"
    opacity={min(rate / 30.0, 1.0).to_fixed(2)}
  >
    for i in 0..3 {
      <path d="M {i * 13 - 15} -20 q -6 -6 0 -12 t 0 -12" style.animation-delay="{i * -700}ms"/>
    }
  </g>
}

// Rings spread for a moment from where the beak went in.
pub view Splash(seconds: F64, cup: Cup) {
  if seconds > 0.7 { return }

  level = F64(cup.surface()) / F64(shape.fine)

  <g
    class="splash"
    transform="translate(112 {(-level).to_fixed(1)})"
    opacity={(1.0 - seconds / 0.7).to_fixed(2)}
  >
    for ring in 1..=2 {
      <ellipse rx={F64(ring) * (4.0 + 16.0 * seconds)} ry={F64(ring) * (1.0 + 3.0 * seconds)}/>
    }
    for i, spread in [-46.0, -20.0, 34.0] key i {
      <circle cx={spread * seconds} cy={seconds * (230.0 * seconds - 160.0)} r="2.6"/>
    }
  </g>
}

// Its tip is at the origin, and it points up.
pub view Finger(at: Str) {
  <g class="finger" transform={at}>
    <path fill="url(#skin)" d="M -14 16 a 14 16 0 0 1 28 0 L 17 95 H -17 Z"/>
    <path class="nail" d="M -8 13 a 8 9 0 0 1 16 0 v 10 q -8 6 -16 0 Z"/>
  </g>
}

// It lies over the head and along the neck, and turns with them, so a bow keeps it out of the cup.
pub view Towel(is_rubbing: Bool) {
  <g class="towel" transform="translate({head_center.ahead} {-head_center.up})">
    <g class.rubbing={is_rubbing}>
      <path class="cloth behind" d="M -18 -18 Q -50 -6 -58 58 L -26 64 L 0 -10 Z"/>
      <path
        class="cloth"
        d="M 21 -14 Q 8 -31 -14 -24 Q -36 -14 -42 78 L 2 82 Q -4 30 0 6 Q 4 -10 21 -14 Z"
      />
      <path class="stripe" d="M -40 55 L -1 59 M -41 65 L 0 69"/>
      <path class="fringe" d="M -42 81 L 2 85"/>
    </g>
  </g>
}
