// What `Flock.touch` claims, under the same headings as in README.md. `before` and `after` are the
// table on either side of one touch. These call none of Flock's methods, so that a slip in one
// can't be in the claim too.
import ./flock { Flock, Member, Name, Touch }
import ./seats { Seat }

spec fn member_of(flock: Flock, name: Name) -> Member { flock.members[Int(name)] }

spec fn is_in_reach(flock: Flock, name: Name) -> Bool {
  member_of(flock, name).seat is not none and flock.jar?.over != name
}

spec fn is_jars_seat(flock: Flock, seat: Seat) -> Bool {
  flock.jar is some(jar) and member_of(flock, jar.over).seat == seat
}

pub spec fn is_in_same_place(before: Member, after: Member) -> Bool {
  after.seat == before.seat
    and after.bird.stance == before.bird.stance
    and after.bird.pivot == before.bird.pivot
}

// Seats and the jar

// No other bird changes, except that the one whose seat is taken gets this one's.
pub spec fn others_only_trade_seats(before: Flock, after: Flock, name: Name, touch: Touch) -> Bool {
  every i, was in before.members {
    i == Int(name)
      or identical(after.members[i], was)
      or (touch is :place(seat, _)
        and was.seat == seat
        and identical(after.members[i], Member { ..was, seat: member_of(before, name).seat }))
  }
}

// Placing a bird changes nothing about her but her seat and her stance.
pub spec fn placing_only_moves(before: Flock, after: Flock, name: Name, touch: Touch) -> Bool {
  (was, now) = (member_of(before, name), member_of(after, name))
  var moved = was.bird
  moved.stance = now.bird.stance
  touch is not :place(_, _) or identical(now, Member { ..was, seat: now.seat, bird: moved })
}

// A bird that's in reach can always be put away, covered, or moved to any seat but the jar's.
pub spec fn bird_in_reach_obeys(before: Flock, after: Flock, name: Name, touch: Touch) -> Bool {
  if not is_in_reach(before, name) { return true }
  now = member_of(after, name)
  match touch {
    :put_away => now.seat is none
    :cover => after.jar?.over == name
    :place(seat, stance) =>
      is_jars_seat(before, seat) or (now.seat == seat and now.bird.stance == stance)
    else => true
  }
}

// A touch on the bird that's under the jar changes nothing.
pub spec fn jar_keeps_hands_off(before: Flock, after: Flock, name: Name) -> Bool {
  before.jar?.over != name or identical(after, before)
}

// The jar and its air stay as they are, unless it's put over another bird.
pub spec fn only_covering_moves_jar(before: Flock, after: Flock, touch: Touch) -> Bool {
  touch == :cover or identical(after.jar, before.jar)
}

// A bird that's put in the jar's seat stays where she was, and so does every other.
pub spec fn jars_seat_is_refused(before: Flock, after: Flock, touch: Touch) -> Bool {
  :place(seat, _) = touch else return true
  not is_jars_seat(before, seat) or identical(after, before)
}

// The towel

// The towel takes any bird that's in reach, and keeps her seat, stance, pivot and diary.
pub spec fn towel_starts(before: Flock, after: Flock, name: Name, touch: Touch) -> Bool {
  if touch != :towel or not is_in_reach(before, name) { return true }
  (was, now) = (member_of(before, name), member_of(after, name))
  now.bird.is_toweled() and is_in_same_place(was, now) and now.diary == was.diary
}

// A second press changes nothing.
pub spec fn second_towel_is_idle(before: Flock, after: Flock, name: Name, touch: Touch) -> Bool {
  touch != :towel or not member_of(before, name).bird.is_toweled() or identical(after, before)
}

// Just these touches stop the towel, and they leave her where it had got to.
pub spec fn towel_stops_in_place(before: Flock, after: Flock, name: Name, touch: Touch) -> Bool {
  (was, now) = (member_of(before, name).bird, member_of(after, name).bird)
  if not was.is_toweled() { return true }
  stops = touch is :dunk | :flick | :hold(_) | :warm(true) | :cover | :put_away
  identical(now.warmth, was.warmth)
    and identical(now.swing.tilt, was.swing.tilt)
    and if stops { not now.is_toweled() } else { now.hand == was.hand }
}
