// The whole table: the birds, the cups that they share, the fan and the jar.
import ./bird { Air, Bird }
import ./diary { Diary }
import ./seats { Seat, cup_count }
import ./shape { Degrees, Pivot }
import ./tick_claims
import ./ticks
import ./touch_claims
import ./water { Cup, Percent, Stance }

pub const bird_count = 6

pub const fan_reach = 330
pub const fan_margin = 50

// The units of water that would take the jar's air from dry to saturated.
const jar_capacity = 1000.0

pub table Name | label: Str {
  rosa         | "Rosa"
  mango        | "Mango"
  sunny        | "Sunny"
  minty        | "Minty"
  skye         | "Skye"
  violet       | "Violet"
}

pub type FanSpot = Int where fan_margin <= it <= seats.table_length - fan_margin
pub data Fan { x: FanSpot = seats.cup_x(1), is_on: Bool = false }
pub data Jar { over: Name, humidity: F64 }

// A bird that has no seat is in the box, where it goes on drying out.
pub data Member { key name: Name, seat: Seat? = none, bird: Bird = Bird(), diary: Diary = Diary() }

// All that the player can do to one bird.
pub type Touch =
  | dunk
  | flick
  | hold(Degrees)
  | let_go
  | warm(is_on: Bool)
  | towel
  | slide_pivot(Pivot)
  | place(Seat, Stance)
  | put_away
  | cover

// All that the player can do to the table.
pub type Move =
  | touch(Name, Touch)
  | lift_jar
  | set_fan(Fan)
  | set_humidity(Percent)
  | pour(seats.CupNumber, Percent)

// Other files can't write `members`, so a bird changes only in `Flock.touch` and `Flock.tick`.
pub type Flock {
  pub readonly members: [Member; bird_count],
  pub readonly jar: Jar? = none,
  pub readonly now: Int = 0,
  pub cups: [Cup; cup_count] = [Cup {}; cup_count],
  pub fan: Fan = Fan {},
  pub humidity: Percent = 40,
}
  // No two birds are in the same seat.
  claim every i in 0..bird_count {
    every j in 0..i {
      @members[i].seat is none or @members[i].seat != @members[j].seat
    }
  }
  // The birds are in the order of their names, by which they're looked up.
  claim every i in 0..bird_count { Int(@members[i].name) == i }
  // The jar stands on the table.
  claim if @jar is some(jar) { @members[Int(jar.over)].seat is not none }
  // There's no hand or finger on a bird that's in the box or under the jar.
  claim every member in @members {
    if member.seat is none or @jar?.over == member.name {
      member.bird.hand == :away and not member.bird.is_warmed
    }
  }
  // Nor is there a finger on one that's being toweled.
  claim every member in @members { not (member.bird.is_toweled() and member.bird.is_warmed) }
  // Only time moves liquid or wets a beak. Nothing that the player does can do that by itself.
  claim every pub method except [tick] {
    every i in 0..bird_count {
      @members[i].bird.liquid == old @members[i].bird.liquid
        and @members[i].bird.felt == old @members[i].bird.felt
    }
  }
  // Only time changes a bird that's under the jar, whichever bird is touched.
  claim every pub method except [tick] {
    if old @jar is some(jar) {
      identical(@members[Int(jar.over)], old @members[Int(jar.over)])
    }
  }

// Returns an empty table, with every bird dry and in the box.
pub fn Flock.new() -> Flock {
  Flock {
    members: [
      Member { name: :rosa },
      Member { name: :mango },
      Member { name: :sunny },
      Member { name: :minty },
      Member { name: :skye },
      Member { name: :violet },
    ],
  }
}

pub fn Flock.member(self, name: Name) -> read Member { @members[Int(name)] }

pub fn Flock.sitter(self, seat: Seat) -> read Member? {
  @members.first_where(it => it.seat == seat)
}

// Returns the next seat to the left or the right that a bird could move to, which isn't the jar's.
pub fn Flock.seat_beside(self, seat: Seat, step: Int) -> Seat? {
  next = try Seat.of(seat + step)
  if @sitter(next) is some(member) and @is_covered(member.name) {
    Seat.of(next + step)
  } else {
    next
  }
}

pub fn Flock.next_in_box(self) -> Name? { @members.first_where(it => it.seat is none)?.name }

pub fn Flock.is_covered(self, name: Name) -> Bool { @jar?.over == name }

// A bird in the box has nothing to drink from, which comes to the same as an empty cup.
pub fn Flock.cup_for(self, member: Member) -> Cup {
  claim result.water == if member.seat is some(seat) { @cups[seat / 2].water } else { 0 }

  seat = member.seat else return Cup { water: 0 }
  @cups[seats.cup_of(seat)]
}

pub fn Flock.air_around(self, member: Member) -> Air {
  if @jar is some(jar) and jar.over == member.name { return Air { humidity: jar.humidity } }
  @room_air_at(member)
}

// The air that a bird would have with no jar over it.
pub fn Flock.room_air_at(self, member: Member) -> Air {
  Air { humidity: F64(@humidity) / 100.0, breeze: @fan.breeze_on(member) }
}

// Whether the fan is on, and about right above a bird.
pub fn Fan.is_aimed_at(self, member: Member) -> Bool { @breeze_on(member) > 0.9 }

fn Fan.breeze_on(self, member: Member) -> F64 {
  seat = member.seat else return 0.0
  if not @is_on { return 0.0 }
  offset = F64(seats.feet_x(seat, member.bird.stance) - @x) / F64(fan_reach)
  max(1.0 - offset * offset, 0.0)
}

pub fn Flock.touch(edit self, name: Name, touch: Touch) {
  // The cups and the air.
  claim @cups == old @cups
  claim @fan == old @fan and @humidity == old @humidity

  // Seats and the jar.
  claim touch_claims.others_only_trade_seats(old self, self, name, touch)
  claim touch_claims.placing_only_moves(old self, self, name, touch)
  claim touch_claims.bird_in_reach_obeys(old self, self, name, touch)
  claim touch_claims.jar_keeps_hands_off(old self, self, name)
  claim touch_claims.only_covering_moves_jar(old self, self, touch)
  claim touch_claims.jars_seat_is_refused(old self, self, touch)

  // The towel.
  claim touch_claims.towel_starts(old self, self, name, touch)
  claim touch_claims.second_towel_is_idle(old self, self, name, touch)
  claim touch_claims.towel_stops_in_place(old self, self, name, touch)

  is_boxed = @member(name).seat is none
  if @is_covered(name) or (is_boxed and touch is not :place(_, _)) { return }
  edit member = @members[Int(name)]
  match touch {
    :dunk => member.bird.dunk()
    :flick => {
      member.bird.flick()
      member.diary.note_handling(@now)
    }
    :hold(tilt) => member.bird.hand = :holding(tilt)
    :let_go => if member.bird.hand is :holding(_) { member.bird.hand = :away }
    :warm(is_on) => member.bird.set_warmed(is_on)
    :towel => member.bird.towel()
    :slide_pivot(pivot) => member.bird.pivot = pivot
    :place(seat, stance) => @place(name, seat, stance)
    :put_away => {
      member.bird.leave_alone()
      member.seat = none
    }
    :cover => {
      member.bird.leave_alone()
      @jar = Jar { over: name, humidity: F64(@humidity) / 100.0 }
    }
  }
}

// A bird that's already in the seat trades places with this one, unless it's under the jar.
fn Flock.place(edit self, name: Name, seat: Seat, stance: Stance) {
  if @members.find_where(it => it.seat == seat) is some(other) {
    if @is_covered(@members[other].name) or @member(name).seat is none { return }
    @members[other].seat = @member(name).seat
  }

  @members[Int(name)].seat = seat
  @members[Int(name)].bird.stance = stance
}

pub fn Flock.lift_jar(edit self) { @jar = none }

pub fn Flock.make(edit self, move: Move) {
  match move {
    :touch(name, touch) => @touch(name, touch)
    :lift_jar => @lift_jar()
    :set_fan(fan) => @fan = fan
    :set_humidity(percent) => @humidity = percent
    :pour(cup, percent) => @cups[cup] = Cup.filled_to(percent)
  }
}

pub fn Flock.tick(edit self) {
  // Time, and the brief's rules.
  claim @now == old @now + 1
  claim tick_claims.birds_keep_rules(old self, self)

  // The cups and the air.
  claim tick_claims.drinks_come_from_cups(old self, self)
  claim tick_claims.only_beaks_lower_cups(old self, self)
  claim tick_claims.cups_lose_gulps_at_most(old self, self)
  claim tick_claims.thirsty_beaks_drink(old self, self)
  claim @fan == old @fan and @humidity == old @humidity

  // Sips and field notes.
  claim tick_claims.wetting_is_a_sip(old self, self)
  claim tick_claims.sips_need_water(old self, self)
  claim tick_claims.splashes_need_water(old self, self)

  // Seats and the jar.
  claim tick_claims.birds_stay_in_place(old self, self)
  claim @jar?.over == old @jar?.over

  // The towel.
  claim tick_claims.towels_finish(old self, self)

  @now += 1
  for at, name in Name.all {
    invariant every i in at..bird_count { identical(@members[i], old @members[i]) }
    invariant every i in 0..cup_count { @cups[i].water <= old @cups[i].water }

    // The proof about gulps takes twice the search without this.
    invariant every i in 0..cup_count {
      old @cups[i].water - @cups[i].water <= tick_claims.gulps_at(i, old self, at)
    }

    @tick_member(name)
  }
}

fn Flock.tick_member(edit self, name: Name) {
  air = @air_around(@member(name))
  cup_before = @cup_for(@member(name))
  var cup = cup_before
  edit member = @members[Int(name)]
  member.bird.tick(edit cup, air)

  // The bird's own gulp may have left the water below its beak, and that still counts as a sip.
  is_in_water = cup_before.is_reached(member.bird.pose(), member.bird.stance)
  member.diary.note(@now, member.bird, if is_in_water { member.seat } else { none })
  if member.seat is some(seat) { @cups[seats.cup_of(seat)] = cup }
  if edit @jar is some(jar) and jar.over == name {
    jar.humidity += member.bird.evaporation(air) * ticks.length / jar_capacity
  }
}
