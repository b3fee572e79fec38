// Counting sips, and holding the counts to a puzzle's goal.
import ./flock { Flock, Name }
import ./puzzles { Puzzle }
import ./seats

pub data Count { key name: Name, sips: Size }

// The seated birds' counts, from left to right. A diary keeps its nods for longer than a trial.
pub fn counts_on(flock: Flock) -> List<Count> {
  var counts = List<Count>()
  for seat in 0..seats.seat_count {
    member = flock.sitter(seat) else continue
    counts.push(Count { name: member.name, sips: member.diary.nods.count(nod => nod.is_sip) })
  }

  counts
}

pub type Shortfall = too_few(Name, missing: Int) | unequal | not_ahead(Name, left: Name)

table least_sips(puzzle: Puzzle) -> Int {
  :hurry_up   => 16
  :last_drops => 9
  :in_step    => 15
  :monsoon    => 4
  :staircase  => 0
}

// The goals as the player is given them. The claims hold the code to this, so it has numbers of its
// own.
pub spec fn meets_goal(puzzle: Puzzle, counts: [Count]) -> Bool {
  match puzzle {
    :hurry_up => every count in counts { count.sips >= 16 }
    :last_drops => every count in counts { count.sips >= 9 }
    :in_step => every count in counts { count.sips >= 15 and count.sips == counts[0].sips }
    :monsoon => every count in counts { count.sips >= 4 }
    :staircase => every i in 1..counts.size { counts[i].sips > counts[i - 1].sips }
  }
}

// Returns all that keeps these counts from the goal, which is nothing if the puzzle is solved.
pub fn shortfalls(puzzle: Puzzle, counts: [Count]) -> List<Shortfall> {
  claim result.is_empty() == meets_goal(puzzle, counts)

  least = least_sips(puzzle)
  var found = List<Shortfall>()
  for i, count in counts {
    invariant found.is_empty() == every j in 0..i {
      counts[j].sips >= least
        and (puzzle != :staircase or j == 0 or counts[j].sips > counts[j - 1].sips)
    }

    if count.sips < least {
      found.push(:too_few(count.name, missing: least - count.sips))
    }

    if puzzle == :staircase and i > 0 and count.sips <= counts[i - 1].sips {
      found.push(:not_ahead(count.name, left: counts[i - 1].name))
    }
  }

  if puzzle == :in_step and counts.any(it => it.sips != counts[0].sips) { found.push(:unequal) }
  found
}

pub fn Shortfall.sentence(self) -> Text {
  match self {
    :too_few(name, missing) => "{name.label} is {missing} short."
    :unequal => "The counts aren't equal."
    :not_ahead(name, left) => "{name.label} didn't outsip {left.label}."
  }
}
