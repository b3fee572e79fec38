// The five puzzles: the table that each begins with, and how far a set-up is from that.
import json { Json }
import ./flock { Flock, Member, Name }
import ./seats
import ./water { Cup }

pub table Puzzle | title: Str   | par: Int | setting: Str                             | goal: Str {
  hurry_up       | "Hurry up"   | 1        | "Rosa"                                   | "At least 16 sips"
  last_drops     | "Last drops" | 2        | "Sunny, with every cup at 58%"           | "At least 9 sips"
  in_step        | "In step"    | 1        | "Rosa (pivot 3 down) and Mango (1 up)"   | "Equal sips, at least 15 each"
  monsoon        | "Monsoon"    | 2        | "Rosa, Mango and Sunny, at 80% humidity" | "At least 4 sips each"
  staircase      | "Staircase"  | 4        | "All six"                                | "Each sips more than the bird on its left"
}

pub Puzzle is Json

// Whether solving it with this many changes earns a star.
pub fn Puzzle.earns_star(self, changes: Int) -> Bool { changes <= @par }

table has_bird(puzzle: Puzzle, name: Name) -> Bool {
  :hurry_up   | :rosa                     => true
  :last_drops | :sunny                    => true
  :in_step    | :rosa or :mango           => true
  :monsoon    | :rosa or :mango or :sunny => true
  :staircase  | _                         => true
  _           | _                         => false
}

// Dry and drained, with no hand or finger on her and no nod to her name.
pub spec fn is_untouched(member: Member) -> Bool {
  member.bird.felt.water == 0
    and member.bird.liquid.belly == 1000
    and member.bird.hand == :away
    and not member.bird.is_warmed
    and member.diary.nods.is_empty()
}

pub fn Puzzle.own_table(self) -> Flock {
  var flock = Flock()
  for seat, name in Name.all {
    // Setting the birds out leaves them untouched, as a set-up needs.
    invariant flock.now == 0 and every member in flock.members { is_untouched(member) }

    if has_bird(self, name) { flock.touch(name, :place(seat, :close)) }
  }

  match self {
    :last_drops => flock.cups = [Cup.filled_to(58); seats.cup_count]
    :in_step => {
      flock.touch(:rosa, :slide_pivot(-3))
      flock.touch(:mango, :slide_pivot(1))
    }
    :monsoon => flock.humidity = 80
    :hurry_up | :staircase => {}
  }

  flock
}

// Only the difference counts, so putting something back takes its change away.
pub fn Puzzle.changes_in(self, set_up: Flock) -> Int {
  given = @own_table()
  on_another_notch = Name.all.count(name => {
    set_up.member(name).bird.pivot != given.member(name).bird.pivot
  })

  moved = Name.all.count(name => not stand_alike(set_up.member(name), given.member(name)))
  on_another_notch + moved + [set_up.fan.is_on, set_up.jar is not none].count(it => it)
}

fn stand_alike(a: Member, b: Member) -> Bool { a.seat == b.seat and a.bird.stance == b.bird.stance }
