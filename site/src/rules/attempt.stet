// A puzzle that's being played: the player's set-up, and the trial of it once Go is pressed.
import ./bird
import ./flock { Flock, Member, Move, Name }
import ./puzzles { Puzzle }
import ./ticks
import ./verdict { Shortfall }

pub const trial_seconds = 60
const trial_ticks = trial_seconds * ticks.per_second

pub type Phase = setting_up | running | finished

// A trial runs on a copy of the set-up, which is left as it was to come back to.
pub type Attempt {
  pub readonly puzzle: Puzzle,
  pub readonly set_up: Flock,
  pub readonly trial: Flock? = none,
}
  // Time stands still in a set-up, and a trial has at most 60 seconds of it.
  claim @set_up.now == 0
  claim if @trial is some(trial) { 0 <= trial.now <= 60 * ticks.per_second }
  // Nothing has been done to a set-up's birds but arranging them.
  claim every member in @set_up.members { puzzles.is_untouched(member) }
  // At every moment, a trial is what its set-up and that much time make it, and nothing else.
  claim if @trial is some(trial) { identical(trial, played(@set_up, trial.now)) }
  // What a puzzle locks stays as it was given.
  claim every pub method {
    @puzzle == old @puzzle
      and @set_up.cups == old @set_up.cups
      and @set_up.humidity == old @set_up.humidity
      and every i, member in @set_up.members { is_only_arranged(old @set_up.members[i], member) }
  }
  // No trial changes the set-up that it began from.
  claim every pub method {
    if old @trial is not none or @trial is not none { identical(@set_up, old @set_up) }
  }

// Whether a bird is the same but for its notch, its stance and which seat it has.
spec fn is_only_arranged(before: Member, after: Member) -> Bool {
  var put_back = after.bird
  put_back.pivot = before.bird.pivot
  put_back.stance = before.bird.stance
  identical(put_back, before.bird)
    and after.diary == before.diary
    and (after.seat is none) == (before.seat is none)
}

// A set-up that has been dunked, and then left alone for this many ticks.
spec fn played(set_up: Flock, tick_count: Int) -> Flock {
  if tick_count <= 0 { dunked(set_up) } else { ticked(played(set_up, tick_count - 1)) }
}

fn ticked(take flock: Flock) -> Flock {
  flock.tick()
  flock
}

// A dunk is only a push on the head, which a bird in the box or under the jar doesn't get.
spec fn is_dunked(set_up: Flock, before: Member, after: Member) -> Bool {
  is_in_reach = before.seat is not none and set_up.jar?.over != before.name
  after.bird.liquid == before.bird.liquid
    and after.bird.felt == before.bird.felt
    and if is_in_reach { after.bird.hand is :dunking(_) } else { identical(after, before) }
}

fn dunked(set_up: Flock) -> Flock {
  claim result.now == set_up.now and result.cups == set_up.cups
  claim every i, before in set_up.members { is_dunked(set_up, before, result.members[i]) }

  var flock = set_up
  for at, name in Name.all {
    invariant flock.now == set_up.now
      and flock.cups == set_up.cups
      and identical(flock.jar, set_up.jar)
    invariant every i, before in set_up.members {
      if i < at {
        is_dunked(set_up, before, flock.members[i])
      } else {
        identical(flock.members[i], before)
      }
    }

    flock.touch(name, :dunk)
  }

  flock
}

pub fn Attempt.new(puzzle: Puzzle) -> Attempt { Attempt { puzzle, set_up: puzzle.own_table() } }

pub fn Attempt.phase(self) -> Phase {
  if @trial is none { return :setting_up }
  if @flock().now < trial_ticks { :running } else { :finished }
}

// The table that's in sight.
pub fn Attempt.flock(self) -> read Flock {
  if @trial is some(trial) { trial } else { @set_up }
}

pub fn Attempt.changes(self) -> Int { @puzzle.changes_in(@set_up) }

// This rounds up, so that it's 0 only once the trial is over.
pub fn Attempt.seconds_left(self) -> Int { (trial_ticks - @flock().now).ceil_div(ticks.per_second) }

// Returns none until there's a verdict, and then an empty list if the puzzle is solved.
pub fn Attempt.shortfalls(self) -> List<Shortfall>? {
  claim (result is not none) == (@trial?.now == 60 * ticks.per_second)

  if @phase() != :finished { return none }
  verdict.shortfalls(@puzzle, verdict.counts_on(@flock()))
}

pub fn Attempt.is_solved(self) -> Bool { @shortfalls()?.is_empty() == true }

pub fn Attempt.allows(self, move: Move) -> Bool {
  if @trial is not none { return false }
  match move {
    :touch(name, :place(_, _)) => @set_up.member(name).seat is not none
    :touch(_, :slide_pivot(_) | :cover) | :lift_jar | :set_fan(_) => true
    else => false
  }
}

pub fn Attempt.make(edit self, move: Move) {
  claim if old @trial is not none { identical(self, old self) } else { @trial is none }

  if @allows(move) { @set_up.make(move) }
}

pub fn Attempt.go(edit self) {
  claim @trial?.now == (old @trial?.now else 0)

  if @trial is none { @trial = dunked(@set_up) }
}

pub fn Attempt.tick(edit self) {
  // A trial runs on until its time is up, by the same rules as any table.
  claim if old @trial is some(before) and before.now < 60 * ticks.per_second {
    @trial is some(after) and after.now == before.now + 1 and every i, member in before.members {
      bird.keeps_rules(member.bird, after.members[i].bird, before.cup_for(member))
    }
  } else {
    identical(self, old self)
  }

  if @phase() == :running and edit @trial is some(trial) { trial.tick() }
}

pub fn Attempt.return_to_set_up(edit self) {
  claim @trial is none

  @trial = none
}
