// What a bird has done lately, from which its rhythm is worked out.
import ./bird { Bird }
import ./seats { Seat }
import ./swing { bow_ends }
import ./ticks

// A bow begins past one angle and ends at a smaller one, so that a bounce doesn't count twice.
const bow_begins = 62

// A bird that's flicked or thrown swings on, so a bow that begins this soon after isn't its own.
const push_lasts = 2 * ticks.per_second

// Three nods that span this long are too slow to be a rhythm.
const slowest_rhythm = 120 * ticks.per_second

// How far back a diary goes. It has to cover the slowest rhythm, a whole trial and a chart.
const nods_kept_for = 120 * ticks.per_second

// `is_sip` says whether the beak reached the water.
pub data Nod { tick: Int, is_by_hand: Bool, was_dry: Bool = false, is_sip: Bool = false }

// When and where a beak went in. The bird may have been moved since.
pub data Splash { tick: Int, seat: Seat }

pub type Diary {
  pub readonly nods: List<Nod> = [],
  pub readonly is_bowed: Bool = false,
  pub readonly last_splash: Splash? = none,
  last_handled: Int? = none,
}
  // A bow that's under way has a nod, for a sip to be noted on.
  claim if @is_bowed { not @nods.is_empty() }

pub fn Diary.new() -> Diary { Diary {} }

pub fn Diary.note_handling(edit self, now: Int) { @last_handled = now }

// `sipping_at` is the bird's seat if its beak is in the water.
pub fn Diary.note(edit self, now: Int, bird: Bird, sipping_at: Seat?) {
  claim if sipping_at is none {
    @last_splash == old @last_splash
  } else {
    @nods.last()?.is_sip == true
  }

  if bird.hand != :away { @note_handling(now) }
  degrees = bird.swing.degrees()
  if degrees < bow_ends { @is_bowed = false }
  if not @is_bowed and (degrees >= bow_begins or sipping_at is not none) {
    @is_bowed = true

    // This counts back from the nod before, whose pace stands until this one reaches the water.
    last_tick = @nods.last()?.tick else now
    @nods.retain(nod => last_tick - nod.tick < nods_kept_for)
    is_by_hand = @last_handled is some(tick) and now - tick < push_lasts
    @nods.push(Nod { tick: now, is_by_hand, was_dry: bird.felt.water == 0 })
  }

  if sipping_at is some(seat) and edit @nods.last() is some(nod) and not nod.is_sip {
    nod.is_sip = true
    @last_splash = Splash { tick: now, seat }
  }
}

// Returns the latest nod, unless that was by hand.
pub fn Diary.latest_own_nod(self) -> Nod? {
  nod = try @nods.last()
  if nod.is_by_hand { none } else { nod }
}

pub fn Diary.seconds_since_nod(self, now: Int) -> F64? {
  ticks.to_seconds(now - (try @nods.last()).tick)
}

// How long the bird has stayed in its bow with no hand to hold it there.
pub fn Diary.seconds_down(self, now: Int) -> F64 {
  if @is_bowed and @nods.last() is some(nod) {
    ticks.to_seconds(now - max(nod.tick, @last_handled else nod.tick))
  } else {
    0.0
  }
}

// Whether this is the last gap among three nods in a row that all sipped. They have to be the
// bird's latest, but for a bow that's still under way.
pub spec fn is_timed_from_sips(diary: Diary, seconds: F64) -> Bool {
  nods = diary.nods
  any last in 2..nods.size {
    (last == nods.size - 1 or (last == nods.size - 2 and diary.is_bowed))
      and nods[last - 2].is_sip
      and nods[last - 1].is_sip
      and nods[last].is_sip
      and identical(seconds, F64(nods[last].tick - nods[last - 1].tick) / 200.0)
  }
}

// Returns the seconds between sips, if the bird is keeping time and her next nod isn't overdue.
pub fn Diary.pace(self, now: Int) -> F64? {
  claim if result is some(seconds) { is_timed_from_sips(self, seconds) }

  if not @is_keeping_time(now) { return none }
  ticks.to_seconds(try @gap_between_sips())
}

// Whether her latest nods are even, sips or not, and the next is no more than a quarter late.
fn Diary.is_keeping_time(self, now: Int) -> Bool {
  latest = @nods.last() else return false
  even_gap(@nods) is some(gap) and 4 * (now - latest.tick) <= 5 * gap
}

// Returns the ticks between her last two sips, if her last three nods all sipped and were even.
// A bow that hasn't got to the water yet isn't one of those, since it still may.
fn Diary.gap_between_sips(self) -> Int? {
  is_on_her_way = @is_bowed and @nods.last()?.is_sip == false
  decided = if is_on_her_way { @nods[..@nods.size - 1] } else { @nods[..] }
  [.., first, second, third] = decided else return none
  if first.is_sip and second.is_sip and third.is_sip { even_gap(decided) } else { none }
}

// Returns the ticks between the last two nods, if the last two gaps were alike and recent, and the
// bird ended both by itself.
fn even_gap(nods: [Nod]) -> Int? {
  [.., first, second, third] = nods else return none
  if second.is_by_hand or third.is_by_hand or third.tick - first.tick >= slowest_rhythm {
    return none
  }

  gap = third.tick - second.tick
  if 5 * (gap - (second.tick - first.tick)).abs() <= gap { gap } else { none }
}
