// What `Flock.tick` claims, under the same headings as in README.md. `before` and `after` are the
// table on either side of one tick.
import ./bird
import ./flock { Flock, Member, bird_count }
import ./seats { cup_count }
import ./touch_claims { is_in_same_place }
import ./water

spec fn is_seated_at(cup: Int, member: Member) -> Bool {
  member.seat is some(seat) and seat / 2 == cup
}

// Whether a bird's beak is in her own cup's water, as the tick found it.
spec fn is_in_water(before: Flock, member: Member) -> Bool {
  bird.is_drinking(member.bird, before.cup_for(member))
}

// The brief's rules

// Each bird is held to the cup at its own seat.
pub spec fn birds_keep_rules(before: Flock, after: Flock) -> Bool {
  every i, was in before.members {
    bird.keeps_rules(was.bird, after.members[i].bird, before.cup_for(was))
  }
}

// The cups and the air

// How much wetter a bird has got, if it's seated at this cup.
spec fn gain_at(cup: Int, was: Member, now: Member) -> Int {
  if is_seated_at(cup, was) { max(now.bird.felt.water - was.bird.felt.water, 0) } else { 0 }
}

// The most that this cup can lose in a tick, to the first `count` birds.
pub spec fn gulps_at(cup: Int, flock: Flock, count: Int) -> Int {
  range_list(0, count).sum(i => if is_seated_at(cup, flock.members[i]) { 12 } else { 0 })
}

// All that the birds drink comes out of their own cups.
pub spec fn drinks_come_from_cups(before: Flock, after: Flock) -> Bool {
  every cup in 0..cup_count {
    before.cups[cup].water - after.cups[cup].water
      >= range_list(0, bird_count).sum(i => gain_at(cup, before.members[i], after.members[i]))
  }
}

// A cup loses water only if the beak of one of its own birds is in it.
pub spec fn only_beaks_lower_cups(before: Flock, after: Flock) -> Bool {
  every cup in 0..cup_count {
    after.cups[cup] == before.cups[cup] or any member in after.members {
      is_seated_at(cup, member) and bird.is_drinking(member.bird, before.cups[cup])
    }
  }
}

// Even then, it loses no more than a gulp for each bird that's seated at it.
pub spec fn cups_lose_gulps_at_most(before: Flock, after: Flock) -> Bool {
  every cup in 0..cup_count {
    before.cups[cup].water - after.cups[cup].water <= gulps_at(cup, before, bird_count)
  }
}

// No thirsty beak is left in the water without its cup going down.
pub spec fn thirsty_beaks_drink(before: Flock, after: Flock) -> Bool {
  every i, member in after.members {
    if is_in_water(before, member) and before.members[i].bird.felt.water < water.felt_capacity {
      after.cup_for(member).water < before.cup_for(member).water
    }
  }
}

// Sips and field notes

// A nod that wets a beak is never noted as a miss.
pub spec fn wetting_is_a_sip(before: Flock, after: Flock) -> Bool {
  every i, member in after.members {
    if member.bird.felt.water > before.members[i].bird.felt.water {
      member.diary.nods.last()?.is_sip == true
    }
  }
}

// A nod isn't noted as a sip until its beak is in the water.
pub spec fn sips_need_water(before: Flock, after: Flock) -> Bool {
  every i, member in after.members {
    if member.diary.nods.last()?.is_sip == true
        and member.diary.nods != before.members[i].diary.nods {
      is_in_water(before, member)
    }
  }
}

// There's no splash without water, and it's noted at its bird's seat.
pub spec fn splashes_need_water(before: Flock, after: Flock) -> Bool {
  every i, member in after.members {
    if member.diary.last_splash != before.members[i].diary.last_splash {
      is_in_water(before, member) and member.diary.last_splash?.seat == member.seat
    }
  }
}

// Seats and the jar

// Time changes no bird's seat, stance or pivot.
pub spec fn birds_stay_in_place(before: Flock, after: Flock) -> Bool {
  every i, was in before.members { is_in_same_place(was, after.members[i]) }
}

// The towel

// Any number of towels each finish in time, whatever the other birds and the air are doing.
pub spec fn towels_finish(before: Flock, after: Flock) -> Bool {
  every i, was in before.members { bird.keeps_towel_rules(was.bird, after.members[i].bird) }
}
