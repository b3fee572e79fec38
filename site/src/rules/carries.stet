// Birds that are being dragged by their legs. Each stands as if she'd been dropped, but that's
// taken back before anything else is done to her table, so that only her last place counts.
import ./attempt { Attempt }
import ./flock { Flock, Member, Move, Name }
import ./seats { Seat }
import ./water { Stance }

// A bird, and a place for her to stand.
pub data Placing { name: Name, seat: Seat, stance: Stance }

// A table that birds can be carried on. A puzzle's may refuse a move.
pub trait Table {
  look_up(self, name: Name) -> read Member
  try_move(edit self, move: Move)
}

pub Flock is Table {
  fn look_up(self, name: Name) -> read Member { @member(name) }
  fn try_move(edit self, move: Move) { @make(move) }
}

pub Attempt is Table {
  fn look_up(self, name: Name) -> read Member { @flock().member(name) }
  fn try_move(edit self, move: Move) { @make(move) }
}

pub type Step = make(Move) | carry(Placing) | drop(Name)

// `carried` has where each bird is now, and `homes` where each was just before.
pub type Carries { carried: List<Placing> = [], homes: List<Placing> = [] }

pub fn Carries.new() -> Carries { Carries {} }

// Every step is taken with the carried birds back at home, and they're then shown again.
pub fn Carries.apply<T: Table>(edit self, edit table: T, step: Step) {
  while @homes.pop() is some(home) { place(edit table, home) }

  match step {
    :make(move) => table.try_move(move)
    :carry(to) => {
      @carried.retain(it => it.name != to.name)
      @carried.push(to)
    }
    :drop(name) => if @carried.find_where(it => it.name == name) is some(at) {
      place(edit table, @carried.remove(at))
    }
  }

  for to in @carried {
    member = table.look_up(to.name)
    seat = member.seat else continue
    @homes.push(Placing { name: to.name, seat, stance: member.bird.stance })
    place(edit table, to)
  }
}

// A bird that was put away while she was being carried stays in the box.
fn place<T: Table>(edit table: T, to: Placing) {
  if table.look_up(to.name).seat is none { return }
  table.try_move(:touch(to.name, :place(to.seat, to.stance)))
}

// A claim can't edit a table, so the one below goes through this.
fn placed(take flock: Flock, to: Placing) -> Flock {
  flock.touch(to.name, :place(to.seat, to.stance))
  flock
}

// Wherever a bird is placed, placing her at home again leaves the whole table just as it was.
pub proof fn placing_can_be_taken_back(flock: Flock, to: Placing, home: Placing) {
  require home.name == to.name
    and flock.member(home.name).seat == home.seat
    and flock.member(home.name).bird.stance == home.stance
  claim identical(placed(placed(flock, to), home), flock)
}
