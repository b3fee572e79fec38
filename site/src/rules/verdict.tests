import ./helpers { full_table, run }

// What's said of these counts, for birds in their usual order.
fn judge(puzzle: Puzzle, sips: List<Size>) -> Text {
  counts = List.filled_by(sips.size, i => Count { name: Name.all[i], sips: sips[i] })
  shortfalls(puzzle, counts).map(it => it.sentence()).join(" ")
}

test judge {
  :hurry_up, [16]                => ""
  :hurry_up, [15]                => "Rosa is 1 short."
  :last_drops, [9]               => ""
  :last_drops, [0]               => "Rosa is 9 short."
  :in_step, [15, 15]             => ""
  :in_step, [14, 14]             => "Rosa is 1 short. Mango is 1 short."
  :in_step, [16, 17]             => "The counts aren't equal."
  :in_step, [15, 14]             => "Mango is 1 short. The counts aren't equal."
  :monsoon, [4, 8, 4]            => ""
  :monsoon, [4, 30, 3]           => "Sunny is 1 short."
  :staircase, [0, 1, 2, 3, 4, 5] => ""
  :staircase, [0, 0, 2, 9, 4, 5] => "Mango didn't outsip Rosa. Skye didn't outsip Minty."
}

test "counts go by seat and not by name, and leave out a miss and a bird in the box" {
  var flock = full_table()
  flock.touch(:rosa, :place(5, :back))
  for name in [Name.mango, :sunny, :minty] { flock.touch(name, :put_away) }
  for name in [Name.rosa, :violet] { flock.touch(name, :dunk) }
  run(edit flock, 2)
  expect counts_on(flock).map(it => (it.name, Int(it.sips)))
    == [(:violet, 1), (:skye, 0), (:rosa, 0)]
  expect flock.member(:rosa).diary.nods.size == 1
}
