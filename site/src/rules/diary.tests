// A diary of nods at these seconds, of which only the first was by hand.
fn nods_at(seconds: [Int]) -> Diary {
  Diary {
    nods: seconds.map(second => Nod { tick: second * 200, is_by_hand: second == seconds[0] }),
  }
}

test "a pace takes two gaps that are alike" {
  expect nods_at([]).pace(0) is none
  expect nods_at([0, 8]).pace(8 * 200) is none
  expect nods_at([0, 8, 15]).pace(15 * 200) == 7.0
  expect nods_at([0, 8, 20]).pace(20 * 200) is none
}

test "a pace is lost once a nod is a quarter late" {
  expect nods_at([0, 8, 16]).pace(26 * 200) == 8.0
  expect nods_at([0, 8, 16]).pace(26 * 200 + 1) is none
}

test "dunking a bird over and over isn't a rhythm" {
  var diary = nods_at([0, 8, 16])
  diary.nods[2].is_by_hand = true
  expect diary.pace(16 * 200) is none
}
