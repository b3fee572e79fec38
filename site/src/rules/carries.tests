import ./helpers { full_table }
import ./tables { Tables }

// Six birds, of which one stands back and one may be under the jar, on a table or in a puzzle.
fn set_out(is_puzzle: Bool, stands_back: Name, covered: Name?) -> Tables {
  var tables = Tables(full_table())
  if is_puzzle { tables.open(:staircase) }
  tables.make(:touch(stands_back, :place(Int(stands_back), :back)))
  if covered is some(name) { tables.make(:touch(name, :cover)) }
  tables
}

type Meanwhile = carry(Placing) | make(Move)

test "whatever else is done while birds are carried, only the places where they're dropped count" (
  is_puzzle: Bool,
  stands_back: Name,
  covered: Name?,
  steps: List<Meanwhile>,
) {
  var tables = set_out(is_puzzle, stands_back, covered), last_places = Map<Name, Placing>()
  var never_carried = copy tables
  for step in steps {
    match step {
      :carry(to) => {
        tables.carry(to)
        last_places[to.name] = to
      }
      :make(move) => {
        tables.make(move)
        never_carried.make(move)
      }
    }
  }

  for name, to in last_places {
    tables.drop(name)
    if never_carried.flock().member(name).seat is not none {
      never_carried.make(:touch(name, :place(to.seat, to.stance)))
    }
  }

  expect tables == never_carried
}

test "a bird that's being carried on one table moves none on the next" {
  var tables = Tables(full_table())
  tables.carry(Placing { name: :rosa, seat: 3, stance: :back })
  own = copy tables.own
  tables.open(:staircase)
  tables.drop(:rosa)
  expect tables.attempt == Attempt(:staircase)
  tables.carry(Placing { name: :mango, seat: 5, stance: :close })
  tables.leave()
  tables.drop(:mango)
  expect tables.flock() == own
}

test "a bird that's being carried at Go stays where she is, in the trial and in the set-up after it" {
  var tables = Tables(full_table())
  tables.open(:staircase)
  tables.carry(Placing { name: :rosa, seat: 3, stance: :close })
  set_up = copy tables.flock()
  tables.go()
  expect tables.flock().member(:rosa).seat == 3
  tables.return_to_set_up()
  tables.drop(:rosa)
  expect tables.flock() == set_up
}
