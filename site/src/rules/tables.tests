import ./helpers { full_table, run }

type Turn = open(Puzzle) | make(Move) | go | wait | stop

test "after any play in puzzles, the player's table goes on as if it had never been left" (
  first: Puzzle,
  steps: List<Turn>,
) {
  var never_left = full_table()
  never_left.touch(:sunny, :dunk)
  run(edit never_left, 1)
  var tables = Tables(never_left)
  tables.open(first)
  for step in steps {
    match step {
      :open(puzzle) => tables.open(puzzle)
      :make(move) => tables.make(move)
      :go => tables.go()
      :wait => for _ in 0..100 { tables.tick() }
      :stop => tables.return_to_set_up()
    }
  }

  expect tables.flock() != never_left
  tables.leave()
  tables.make(:set_humidity(70))
  tables.tick()
  never_left.humidity = 70
  never_left.tick()
  expect tables.flock() == never_left
}
