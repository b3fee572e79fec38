fn bow(degrees: shape.Degrees) -> Pose { Pose { degrees, pivot: 0 } }

test "the beak meets a full cup at 69 degrees" {
  // The water is at -12. The tip is at 100 cos - 52 sin, which is -10.8 at 68° and -12.7 at 69°.
  expect Cup {}.surface() == -12_000
  expect not Cup {}.is_reached(bow(68), :close)
  expect Cup {}.is_reached(bow(69), :close)
}

test "a full bow reaches water down to 33.8 below the pivot, and no lower" {
  expect Cup { water: 26_300 }.is_reached(bow(80), :close)
  expect not Cup { water: 26_100 }.is_reached(bow(80), :close)
}

test "a bird that stands back dips its beak beside the cup, and stays dry" {
  var felt = Felt(), cup = Cup {}
  felt.soak(edit cup, bow(80), :back)
  expect felt.water == 0 and cup.water == 48_000
}

test "felt takes water from the cup until it's soaked, and then dries out" {
  var felt = Felt(), cup = Cup {}
  for _ in 0..200 { felt.soak(edit cup, bow(80), :close) }
  expect felt.water == 1000 and cup.water == 47_000
  felt.dry(300)
  expect felt.water == 700
  felt.dry(9999)
  expect felt.water == 0
}
