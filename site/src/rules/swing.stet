// A bird as a pendulum, whose balance shifts as its liquid climbs. Angles are in degrees.
import ./liquid { Liquid }
import ./shape { Degrees, Pivot }
import ./ticks

const gravity = 1300.0
const friction = 1.45
const bounce = 0.15
const top_speed = 400.0

// A bird is up from a bow once it leans less than this.
pub const bow_ends = 45

const back_stop = F64(shape.furthest_back)
const front_stop = F64(shape.furthest_forward)

pub data Swing { tilt: F64 = 3.0, speed: F64 = 0.0 }

// The rules round toward upright, so a bird is drawn at least as far over as they take it to be.
pub fn Swing.degrees(self) -> Degrees {
  claim if result > 0 { F64(result) <= @tilt }
  claim if -35.0 <= @tilt <= 80.0 { F64(result) == @tilt.trunc() }

  @tilt.trunc().to_int_clamped(shape.furthest_back, shape.furthest_forward)
}

pub fn Swing.is_leaving_bow(self) -> Bool { @speed < 0.0 and @degrees() >= bow_ends }

// This is -1 for an empty neck on the middle notch, and rises as the weight moves above the pivot.
fn top_weight(liquid: Liquid, pivot: Pivot) -> F64 {
  F64(liquid.neck) * 0.003 + F64(liquid.head) * 0.0028 - F64(pivot) * 0.1 - 1.0
}

// As in the real toy, the crosspiece is bent, and always urges the bird forward. In a bow, that
// keeps it down long enough to drain. Leaning back, it keeps a full head from toppling the wrong
// way.
fn bend(tilt: F64) -> F64 {
  0.05
    + if tilt > 0.0 { 0.58 * (tilt / front_stop).powi(3) } else { 0.9 * (tilt / back_stop).powi(2) }
}

pub fn Swing.fall(edit self, liquid: Liquid, pivot: Pivot) {
  torque = top_weight(liquid, pivot) * @tilt.to_radians().sin() + bend(@tilt)
  @accelerate(gravity * torque - friction * @speed)
}

// A hand acts as a stiff spring, so the bird passes through every angle on its way.
pub fn Swing.follow(edit self, target: Degrees) {
  // Aiming half a degree over means that the tilt rounds down to the target.
  @accelerate(170.0 * (F64(target) + 0.5 - @tilt) - 24.0 * @speed)
}

pub fn Swing.push(edit self, speed: F64) { @speed = (@speed + speed).clamp(-top_speed, top_speed) }

fn Swing.accelerate(edit self, acceleration: F64) {
  @push(acceleration * ticks.length)
  @tilt += @speed * ticks.length
  if not (back_stop <= @tilt <= front_stop) {
    @tilt = @tilt.clamp(back_stop, front_stop)
    @speed *= -bounce
  }
}
