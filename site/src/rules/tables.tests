import ./helpers { full_table, run }

type Step = open(Puzzle) | make(Move) | go | wait | stop

test "after any play in puzzles, the player's table goes on as if it had never been left" (
  first: Puzzle,
  steps: List<Step>,
) {
  var never_left = full_table()
  never_left.touch(:sunny, :dunk)
  run(edit never_left, 1)
  var tables = Tables(never_left)
  tables.open(first)
  for step in steps {
    match step {
      :open(puzzle) => tables.open(puzzle)
      :make(move) => tables.make(move)
      :go => tables.go()
      :wait => for _ in 0..100 { tables.tick() }
      :stop => tables.return_to_set_up()
    }
  }

  expect tables.flock() != never_left
  tables.leave()
  tables.make(:set_humidity(70))
  tables.tick()
  never_left.humidity = 70
  never_left.tick()
  expect tables.flock() == never_left
}

// Six birds, of which one stands back and one may be under the jar, on a table or in a puzzle.
fn set_out(is_puzzle: Bool, stands_back: Name, covered: Name?) -> Tables {
  var tables = Tables(full_table())
  if is_puzzle { tables.open(:staircase) }
  tables.make(:touch(stands_back, :place(Int(stands_back), :back)))
  if covered is some(name) { tables.make(:touch(name, :cover)) }
  tables
}

type Meanwhile = carry(Placing) | make(Move)

test "whatever else is done while birds are carried, only the places where they're dropped count" (
  is_puzzle: Bool,
  stands_back: Name,
  covered: Name?,
  steps: List<Meanwhile>,
) {
  var tables = set_out(is_puzzle, stands_back, covered), last_places = Map<Name, Placing>()
  var never_carried = copy tables
  for step in steps {
    match step {
      :carry(to) => {
        tables.carry(to)
        last_places[to.name] = to
      }
      :make(move) => {
        tables.make(move)
        never_carried.make(move)
      }
    }
  }

  for name, to in last_places {
    tables.drop(name)
    if never_carried.flock().member(name).seat is not none {
      never_carried.make(:touch(name, :place(to.seat, to.stance)))
    }
  }

  expect tables == never_carried
}

test "a bird that's being carried on one table moves none on the next" {
  var tables = Tables(full_table())
  tables.carry(Placing { name: :rosa, seat: 3, stance: :back })
  own = copy tables.own
  tables.open(:staircase)
  tables.drop(:rosa)
  expect tables.attempt == Attempt(:staircase)
  tables.carry(Placing { name: :mango, seat: 5, stance: :close })
  tables.leave()
  tables.drop(:mango)
  expect tables.flock() == own
}
