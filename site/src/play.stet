// The table that's on the page, and all that can be done to it.
import ./camera
import ./chimes
import ./clock
import ./gestures
import ./notebook
import ./rules/carries { Placing }
import ./rules/flock { Fan, FanSpot, Name, Touch }
import ./rules/history { History }
import ./rules/opening { Opening }
import ./rules/puzzles { Puzzle }
import ./rules/seats
import ./rules/shape
import ./rules/tables { Tables }
import ./rules/water { Percent }
import ./scores

// What goes with a table on the page. Each table gets a whole new one, and the player's own waits
// whole, so anything else that belongs to one table goes here.
data Session {
  past: History,
  chosen: Name,
  // A cup with no birds that the player has turned to, until a bird is next selected or worked on.
  empty_cup: seats.CupNumber? = none,
}

// What's kept for the player's own table while a puzzle is open. The clock and the camera aren't in
// a session, since they carry on from one table to the next.
data Waiting { session: Session, clock: clock.Setting, camera_cup: seats.CupNumber }

var first = Opening()
var tables = Tables(@first.flock)
var session = opening_session()
var waiting: Waiting? = none

pub live flock = @tables.flock()
pub live attempt = @tables.attempt
pub live past = @session.past

fn opening_session() -> Session { Session { past: @first.past, chosen: opening.newcomer } }

// A puzzle locks all but arranging the birds, the fan and the jar, and its trial locks that too.
// The controls only show this, since the rules refuse those moves in any case.
pub live is_in_puzzle = @attempt is not none
pub live can_arrange = @attempt?.trial is none

pub live is_time_passing = @tables.has_time() and not clock.is_paused

// The birds on the table, from left to right.
pub live seated = @flock.members
  .filter(it => it.seat is not none)
  .sorted_by(it => it.seat else 0)
  .map(it => it.name)

// The bird that the tools work on. If the chosen one has been put away, it's any that's still out.
pub live selected: Name? = if @seated.has(@session.chosen) {
  @session.chosen
} else {
  @seated.first()
}

// The cup that the player is attending to.
pub live current_cup: seats.CupNumber? = if @selected is some(name) and @session.empty_cup is none {
  @flock.member(name).seat.map(seat => seats.cup_of(seat))
} else {
  @session.empty_cup
}

pub fn select(name: Name) {
  @session.chosen = name
  @session.empty_cup = none
}

// Selects one of a cup's birds, if it has any, so that the tools work on one that can be seen.
pub fn turn_to(cup: seats.CupNumber) {
  @session.empty_cup = cup
  for seat in [2 * cup + 1, 2 * cup] {
    if @flock.sitter(seat) is some(member) { select(member.name) }
  }
}

// Selects the next bird to the left or the right, and goes round at the ends.
pub fn select_beside(name: Name, step: Int) {
  at = @seated.find(name) else return
  select(@seated[(at + step).floor_mod(@seated.size)])
}

pub fn start_over() {
  if @attempt?.puzzle is some(puzzle) {
    open(puzzle)
  } else {
    @tables = Tables(@first.flock)
    @session = opening_session()
  }

  clock.set_speed(:normal)
}

pub fn open(puzzle: Puzzle) {
  // A grip that outlasted its table would go on to work on the next one.
  gestures.release_all()
  if @waiting is none {
    @waiting = Waiting { session: @session, clock: clock.setting(), camera_cup: camera.cup }
  }

  @tables.open(puzzle)
  @session = Session { past: History(), chosen: @seated[0] }
}

pub fn go() {
  gestures.release_all()
  @tables.go()
  clock.resume()
}

// It's the same table, so the session goes on, and only the trial's charts are wiped.
pub fn return_to_set_up() {
  @tables.return_to_set_up()
  @session.past = History()
}

pub fn leave() {
  gestures.release_all()
  kept = @waiting.take() else return
  @tables.leave()
  @session = kept.session
  clock.restore(kept.clock)

  // With no birds out, the camera has none to follow back to its cup.
  if @selected is none { turn_to(kept.camera_cup) }
}

pub fn touch(name: Name, how: Touch) {
  select(name)
  if not @tables.allows(:touch(name, how)) { return }
  @tables.make(:touch(name, how))
  if @flock.is_covered(name) { return }

  // The rest of a press that's under way would otherwise hold her again, or flick her.
  if how == :towel { gestures.forget_holds_on(name) }

  // These take time to show, so on a paused table they'd seem to do nothing.
  if how is :dunk | :flick | :hold(_) | :warm(true) | :towel { clock.resume() }
}

pub fn carry(to: Placing) {
  select(to.name)
  @tables.carry(to)
}

pub fn drop(name: Name) { @tables.drop(name) }

pub fn hold_head(name: Name, tilt: F64) {
  touch(name, :hold(tilt.to_int_clamped(shape.furthest_back, shape.furthest_forward)))
}

pub fn tip_further(name: Name, degrees: F64) {
  bird = @flock.member(name).bird
  tilt = if bird.hand is :holding(held) { F64(held) } else { bird.swing.tilt.round() }
  hold_head(name, tilt + degrees)
}

pub fn toggle_warmth(name: Name) { touch(name, :warm(not @flock.member(name).bird.is_warmed)) }

pub fn toggle_jar(name: Name) {
  select(name)
  if @flock.is_covered(name) { @tables.make(:lift_jar) } else { touch(name, :cover) }
}

// Brings the fan over a bird, or turns it off if it's already blowing there.
pub fn toggle_fan_over(name: Name) {
  select(name)
  member = @flock.member(name)
  seat = member.seat else return
  set_fan(seats.feet_x(seat, member.bird.stance), not @flock.fan.is_aimed_at(member))
}

pub fn toggle_fan() { set_fan(@flock.fan.x, not @flock.fan.is_on) }
pub fn slide_fan(x: FanSpot) { set_fan(x, @flock.fan.is_on) }
fn set_fan(x: FanSpot, is_on: Bool) { @tables.make(:set_fan(Fan { x, is_on })) }

pub fn set_humidity(percent: Percent) { @tables.make(:set_humidity(percent)) }
pub fn pour(cup: seats.CupNumber, percent: Percent) { @tables.make(:pour(cup, percent)) }

fn tick() {
  // A trial can end part of the way through a frame.
  if not @tables.has_time() { return }
  @tables.tick()
  table = @tables.flock()
  for member in table.members {
    if member.diary.last_splash?.tick == table.now { chimes.ring(member.name) }
  }

  if history.is_due(table) {
    @session.past.record(table)
    notebook.look_at(table)
  }

  if @tables.attempt is some(attempt) and attempt.is_solved() {
    scores.note_solved(attempt.puzzle, attempt.changes())
  }
}

task pass_time {
  run while @is_time_passing

  var last_frame = await Window.next_frame()
  loop {
    now = await Window.next_frame()
    for _ in 0..clock.ticks_for(now - last_frame) { tick() }
    last_frame = now
  }
}
