// The player's own table, and any puzzle that has taken its place on the page.
import ./attempt { Attempt }
import ./flock { Flock, Move, Name }
import ./puzzles { Puzzle }
import ./seats { Seat }
import ./water { Stance }

// A bird, and a place for her to stand.
pub data Placing { name: Name, seat: Seat, stance: Stance }

// A bird that's being carried stands as if she'd been dropped, but that's taken back before any
// other move, so that only her last place counts. `carried` has where each is now, and `homes`
// where each was just before.
pub type Tables {
  pub readonly own: Flock,
  pub readonly attempt: Attempt? = none,
  carried: List<Placing> = [],
  homes: List<Placing> = [],
}
  // Nothing done in a puzzle changes the player's own table, and nor does opening or leaving one.
  claim every pub method {
    if old @attempt is not none or @attempt is not none { identical(@own, old @own) }
  }

pub fn Tables.new(take own: Flock) -> Tables { Tables { own } }

// The table that's in sight.
pub fn Tables.flock(self) -> read Flock {
  if @attempt is some(attempt) { attempt.flock() } else { @own }
}

pub fn Tables.allows(self, move: Move) -> Bool { @attempt?.allows(move) else true }

pub fn Tables.make(edit self, move: Move) {
  @take_back_carries()
  @apply(move)
  @show_carries()
}

pub fn Tables.carry(edit self, to: Placing) {
  @take_back_carries()
  @carried.retain(it => it.name != to.name)
  @carried.push(to)
  @show_carries()
}

pub fn Tables.drop(edit self, name: Name) {
  at = @carried.find_where(it => it.name == name) else return
  @take_back_carries()
  @place(@carried.remove(at))
  @show_carries()
}

fn Tables.apply(edit self, move: Move) {
  if edit @attempt is some(attempt) { attempt.make(move) } else { @own.make(move) }
}

// A bird that was put away while she was being carried stays in the box.
fn Tables.place(edit self, to: Placing) {
  if @flock().member(to.name).seat is none { return }
  @apply(:touch(to.name, :place(to.seat, to.stance)))
}

fn Tables.show_carries(edit self) {
  for to in copy @carried {
    member = @flock().member(to.name)
    seat = member.seat else continue
    @homes.push(Placing { name: to.name, seat, stance: member.bird.stance })
    @place(to)
  }
}

fn Tables.take_back_carries(edit self) {
  while @homes.pop() is some(home) { @place(home) }
}

// A claim can't edit a table, so the one below goes through this.
fn placed(take flock: Flock, to: Placing) -> Flock {
  flock.touch(to.name, :place(to.seat, to.stance))
  flock
}

// Wherever a bird is placed, placing her at home again leaves the whole table just as it was.
pub proof fn placing_can_be_taken_back(flock: Flock, to: Placing, home: Placing) {
  require home.name == to.name
    and flock.member(home.name).seat == home.seat
    and flock.member(home.name).bird.stance == home.stance
  claim identical(placed(placed(flock, to), home), flock)
}

// Time stands still in a puzzle, except during a trial.
pub fn Tables.has_time(self) -> Bool { @attempt is none or @attempt?.phase() == :running }

pub fn Tables.tick(edit self) {
  if edit @attempt is some(attempt) { attempt.tick() } else { @own.tick() }
}

// A bird that's being carried stays where she is, as her table goes out of sight.
pub fn Tables.open(edit self, puzzle: Puzzle) {
  self = Tables { own: @own, attempt: Attempt(puzzle) }
}

pub fn Tables.go(edit self) {
  if edit @attempt is some(attempt) { attempt.go() }
}

pub fn Tables.return_to_set_up(edit self) {
  if edit @attempt is some(attempt) { attempt.return_to_set_up() }
}

pub fn Tables.leave(edit self) {
  claim @attempt is none

  self = Tables { own: @own }
}
