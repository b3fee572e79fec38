// Things for the player to find out, and how to tell that they have.
import json { Json }
import ./flock { Flock, Member }
import ./liquid
import ./mood { Mood }
import ./opening

// A bird that hasn't nodded for this long has stopped.
const still_seconds = 15.0

pub type Discovery =
  | first_sip
  | whole_flock
  | hand_engine
  | tailwind
  | under_glass
  | just_short
  | face_first
  | stubborn
  | slow_dance

pub Discovery is Json

pub table title(discovery: Discovery) -> Str {
  :first_sip   => "First sip"
  :whole_flock => "A flamboyance"
  :hand_engine => "Hand engine"
  :tailwind    => "Tailwind"
  :under_glass => "Under glass"
  :just_short  => "Just short"
  :face_first  => "Face first"
  :stubborn    => "Too proud to bow"
  :slow_dance  => "Slow dance"
}

pub table challenge(discovery: Discovery) -> Str {
  :first_sip   => "Get Sunny into a steady rhythm."
  :whole_flock => "Have all six birds in a steady rhythm at once."
  :hand_engine => "Make a dry bird bow, without touching its head."
  :tailwind    => "Get a steady sip in under 4 seconds."
  :under_glass => "Use the jar to bring a wet bird to a stop."
  :just_short  => "Have a bird bow by itself, and miss the water."
  :face_first  => "Leave a bird unable to get up."
  :stubborn    => "Fill a bird's head to the top, with no hope of a sip."
  :slow_dance  => "Keep a steady rhythm that's slower than 15 seconds."
}

pub table lesson(discovery: Discovery) -> Str {
  :first_sip   => "It's a heat engine. The room warms the belly, and evaporation cools the head."
  :whole_flock => "That's the word for a flock of flamingos. This one runs until the cups are low."
  :hand_engine => "Only the gap in temperature matters, so a warm belly does as well as a cold head."
  :tailwind    => "Moving air and dry air both take water faster, so the head cools sooner."
  :under_glass => "It has water to spare, but nowhere to put the vapor. It ran on dry air all along."
  :just_short  => "The neck drains all the same, so it goes on nodding until its felt dries out."
  :face_first  => "With the pivot that low, the drained belly can't haul the head back up."
  :stubborn    => "With the pivot that high it never tips, so the neck's end is never uncovered."
  :slow_dance  => "Its pace is a hygrometer. The damper the air, the longer each nod takes."
}

pub fn is_showing(discovery: Discovery, flock: Flock) -> Bool {
  claim if result and discovery == :face_first {
    any member in flock.members { mood.is_lying_down(member.bird) }
  }

  // The notes about a steady rhythm follow the cards.
  claim if result and discovery is :first_sip | :whole_flock | :tailwind | :slow_dance {
    any member in flock.members { mood.of(flock, member) is :steady(_) }
  }

  match discovery {
    :first_sip =>
      any_bird(flock, (it, state) => it.name == opening.newcomer and state is :steady(_))
    :whole_flock => flock.members.all(it => mood.of(flock, it) is :steady(_))
    :hand_engine => any_bird(flock, (it, state) => {
      state == :warmed and it.diary.is_bowed and it.diary.latest_own_nod()?.was_dry == true
    })
    :tailwind => any_bird(flock, (_, state) => state is :steady(seconds) and seconds < 4.0)
    :under_glass => any_bird(flock, (it, state) => {
      state == :stifled(true)
        and (it.diary.seconds_since_nod(flock.now) else 0.0) > still_seconds
        and mood.is_dry_enough(flock.room_air_at(it), it.bird.pivot)
    })
    :just_short => any_bird(flock, (it, state) => {
      state == :out_of_reach
        and not it.diary.is_bowed
        and it.diary.latest_own_nod()?.is_sip == false
    })
    :face_first => any_bird(flock, (_, state) => state == :face_down)
    :stubborn => any_bird(flock, (it, state) => {
      state == :too_steady and it.bird.liquid.head == liquid.head_capacity
    })
    :slow_dance => any_bird(flock, (_, state) => state is :steady(seconds) and seconds > 15.0)
  }
}

// Whether any bird that's out on the table passes this test.
fn any_bird(flock: Flock, shows: fn(Member, Mood) -> Bool) -> Bool {
  flock.members.any(it => it.seat is not none and shows(it, mood.of(flock, it)))
}
