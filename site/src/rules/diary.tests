// A diary of sips at these seconds, of which only the first was by hand.
fn nods_at(seconds: [Int]) -> Diary {
  Diary {
    nods: seconds.map(second => Nod {
      tick: second * 200,
      is_by_hand: second == seconds[0],
      is_sip: true,
    }),
  }
}

test "a pace takes two gaps that are alike" {
  expect nods_at([]).pace(0) is none
  expect nods_at([0, 8]).pace(8 * 200) is none
  expect nods_at([0, 8, 15]).pace(15 * 200) == 7.0
  expect nods_at([0, 8, 20]).pace(20 * 200) is none
}

test "a pace is lost once a nod is a quarter late" {
  expect nods_at([0, 8, 16]).pace(26 * 200) == 8.0
  expect nods_at([0, 8, 16]).pace(26 * 200 + 1) is none
}

test "dunking a bird over and over isn't a rhythm" {
  var diary = nods_at([0, 8, 16])
  diary.nods[2].is_by_hand = true
  expect diary.pace(16 * 200) is none
}

test "a miss in any of the three nods leaves no pace" {
  var diary = nods_at([0, 8, 16, 24])
  diary.nods[each(1..4)].is_sip = false
  expect diary.pace(25 * 200) is none
}

test "a bow that's on its way to the water keeps the pace before it, unless it's out of time" {
  (second, pace) = each<(Int, F64?)>((25, 8.0), (20, none), (60, none))
  var diary = nods_at([0, 8, 16, second])
  diary.nods[3].is_sip = false
  diary.is_bowed = true
  expect diary.pace(second * 200 + 20) == pace
}
