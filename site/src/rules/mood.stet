// How a bird is getting on, and if it's stopping, why.
import ./attempt { Phase }
import ./bird { Air, Bird }
import ./diary
import ./flock { Flock, Member }
import ./shape { Pivot, Pose }
import ./warmth

// With the pivot in this notch or a higher one, even a full head won't tip a bird.
const too_high = 4

// With the pivot in this notch or a lower one, even a drained bird can't get up from a full bow.
const too_low = -4

// How many degrees colder than the room a head has to be able to get, for its bird to keep tipping.
// These were measured from the simulation, and a test holds them to it.
fn chill_to_tip(pivot: Pivot) -> F64 {
  if pivot <= -3 { 2.4 } else { 3.0 + 0.12 * F64(pivot) }
}

pub fn is_dry_enough(air: Air, pivot: Pivot) -> Bool {
  warmth.deepest_chill(air.thirst()) >= chill_to_tip(pivot)
}

const longest_sip_seconds = 4.0

pub type Mood =
  | toweled
  | in_hand
  | face_down
  | stifled(is_by_jar: Bool)
  | under_jar
  | too_steady
  | warmed
  | out_of_reach
  | dry
  | steady(seconds: F64)
  | starting

// A bird that's lying as far over as it can go, with no hand on it and its pivot 4 or 5 down.
pub spec fn is_lying_down(bird: Bird) -> Bool {
  bird.pivot <= -4 and bird.swing.tilt >= 80.0 and bird.hand == :away
}

pub fn of(flock: Flock, member: Member) -> Mood {
  claim if result == :face_down { is_lying_down(member.bird) }
  claim if result is :steady(seconds) { diary.is_timed_from_sips(member.diary, seconds) }

  bird = member.bird
  is_wet = bird.felt.water > 0
  is_covered = flock.is_covered(member.name)
  can_chill = is_dry_enough(flock.air_around(member), bird.pivot)
  full_bow = Pose { degrees: shape.furthest_forward, pivot: bird.pivot }
  is_stuck = bird.pivot <= too_low and bird.pose() == full_bow

  if bird.is_toweled() { return :toweled }
  if bird.hand != :away { return :in_hand }
  if is_stuck and member.diary.seconds_down(flock.now) > longest_sip_seconds { return :face_down }
  if bird.pivot >= too_high { return :too_steady }
  if bird.is_warmed { return :warmed }
  if is_wet and not can_chill { return :stifled(is_by_jar: is_covered) }
  if is_covered { return :under_jar }
  if not flock.cup_for(member).is_reached(full_bow, bird.stance) { return :out_of_reach }
  if not is_wet { return :dry }
  if member.diary.pace(flock.now) is some(seconds) { :steady(seconds) } else { :starting }
}

pub fn Mood.summary(self) -> Text {
  match self {
    :toweled => "Being toweled"
    :in_hand => "In your hand"
    :face_down => "Face down"
    :stifled(true) => "Stifled by the jar"
    :stifled(false) => "Stifled by damp air"
    :under_jar => "Under the jar"
    :too_steady => "Too steady to tip"
    :warmed => "Warmed by a finger"
    :out_of_reach => "Can't reach the water"
    :dry => "Dry, and needs a dunk"
    :steady(seconds) => "Sips every {seconds.to_fixed(1)} s"
    :starting => "Finding a rhythm"
  }
}

pub table advice(mood: Mood) -> Str {
  :toweled        => "Only a bow can empty her neck. Then she's stood up and rubbed dry, for a fresh start."
  :in_hand        => "The beak only gets wet if its tip goes under the water."
  :face_down      => "There's too much weight above the pivot to get up again. Slide the pivot up."
  :stifled(true)  => "The jar's air is too damp for the head to cool. Lift the jar."
  :stifled(false) => "The room is too damp for the head to cool. Lower the humidity, or use the fan."
  :under_jar      => "Whatever evaporates stays in the jar, and no finger or breeze can get in."
  :too_steady     => "Even a full head can't outweigh the belly now. Slide the pivot down."
  :warmed         => "A warm belly pushes the liquid up, just as a cold head pulls it."
  :out_of_reach   => "Even a full bow misses the water. Stand close to the cup, and fill it up."
  :dry            => "Nothing evaporates from a dry head. Push the beak into the cup to get things going."
  :steady(_)      => "Each sip pays for the next. Try the fan, the jar or another notch of the pivot."
  :starting       => "The wet head is cooling. Watch the liquid climb the neck."
}

pub fn Mood.summary_in_puzzle(self) -> Text {
  match self {
    :in_hand => "Being dunked"
    :dry => "Dry"
    else => @summary()
  }
}

// This asks for nothing that the puzzle has locked.
pub table advice_in_puzzle(mood: Mood, phase: Phase) -> Str {
  :dry                | :setting_up => "Go gives her one dunk. Until then, try her pivot, her place, the fan or the jar."
  :dry                | _           => "Nothing evaporates from a dry head."
  :under_jar          | :setting_up => "She gets no dunk under the jar, and no breeze either."
  :under_jar          | _           => "The jar kept the dunk from her, so she stays dry."
  :too_steady         | :setting_up => advice(mood)
  :too_steady         | _           => "Even a full head can't outweigh the belly, with the pivot this high."
  :out_of_reach       | :setting_up => "Even a full bow misses the water, so her dunk will too."
  :out_of_reach       | _           => "Even a full bow misses the water."
  :face_down          | _           => "There's too much weight above the pivot to get up again."
  :stifled(_)         | _           => "The air is too damp for the head to cool."
  :steady(_)          | _           => "Each sip pays for the next."
  :starting           | _           => "The wet head cools, and draws the liquid up the neck."
  :in_hand or :warmed | _           => advice(mood)
  :toweled            | _           => advice(mood)
}
