// Time passes in short, equal ticks, so the birds behave alike at any frame rate or speed.

pub const per_second = 200
pub const length = 1.0 / F64(per_second)

pub fn to_seconds(count: Int) -> F64 { F64(count) / F64(per_second) }

// Turns a rate into whole units, and carries the fraction that's left into the next tick.
pub data Trickle { fraction: F64 = 0.0 }

pub fn Trickle.units(edit self, rate: F64) -> Size {
  due = @fraction + max(rate, 0.0) * length
  @fraction = due - due.floor()
  due.floor().to_int_clamped(0, 1_000_000)
}
