const upright = Pose { degrees: 0, pivot: 0 }
const bowed = Pose { degrees: 80, pivot: 0 }

fn parts(liquid: Liquid) -> (Int, Int, Int) { (liquid.belly, liquid.neck, liquid.head) }

test "liquid fills the neck, then the head, and then stops" {
  var liquid = Liquid()
  liquid.flow(upright, 150)
  expect parts(liquid) == (850, 150, 0)
  liquid.flow(upright, 80)
  expect parts(liquid) == (770, 200, 30)
  liquid.flow(upright, 999)
  expect parts(liquid) == (600, 200, 200)
}

test "a bow drains the head before the neck, and draws nothing up" {
  var liquid = Liquid()
  liquid.flow(upright, 260)
  liquid.flow(bowed, 100)
  expect parts(liquid) == (840, 160, 0)
  liquid.flow(bowed, 999)
  expect parts(liquid) == (1000, 0, 0)
}

test "in a half bow, the neck drains only until the pool covers it again" {
  var liquid = Liquid()
  liquid.flow(upright, 400)
  for _ in 0..400 { liquid.flow(Pose { degrees: 65, pivot: 0 }, 1) }

  // The end is at 8 sin 65° - 26 cos 65° = -3.75, which is the surface of 730 units.
  expect parts(liquid) == (730, 200, 70)
}
