test "an upright bird's parts are where its shape says, less what the pivot has slid" {
  expect Pose { degrees: 0, pivot: 0 }.locate(beak_tip) == Point { ahead: 52_000, up: 100_000 }
  expect Pose { degrees: 0, pivot: 3 }.locate(beak_tip) == Point { ahead: 52_000, up: 94_000 }
}

test "the beak turns about the pivot, as it would by real trigonometry" {
  degrees = each(-35..=80)
  pivot = each(-5, 0, 5)
  up = F64(100 - 2 * pivot)
  bearing = 52.0.atan2(up) + F64(degrees).to_radians()

  tip = Pose { degrees, pivot }.locate(beak_tip)
  expect (F64(tip.ahead) / 1000.0 - up.hypot(52.0) * bearing.sin()).abs() < 0.1
  expect (F64(tip.up) / 1000.0 - up.hypot(52.0) * bearing.cos()).abs() < 0.1
}
