// One flamingo, and what happens to it in a tick.
import ./liquid { Liquid }
import ./shape { Degrees, Pivot, Pose }
import ./swing { Swing }
import ./ticks { Trickle }
import ./warmth { Warmth }
import ./water { Cup, Felt, Stance }

const dunk_ticks = 220
const flick_speed = 190.0

// How long the towel takes to bow a bird, and to stand her up and rub her dry.
const bowing_ticks = 160
const rubbing_ticks = 500

// In between, this many units drain in each tick.
const towel_drain = 2

// Humidity runs from 0 for dry air to 1 for saturated, and breeze from 0 for still air to 1.
pub data Air { humidity: F64, breeze: F64 = 0.0 }

// The units of water a second that well soaked felt loses.
pub fn Air.thirst(self) -> F64 { 30.0 * (1.0 - @humidity) * (1.0 + 1.6 * @breeze) }

type BowingTicks = Int where 0 <= it <= bowing_ticks
type RubbingTicks = Int where 1 <= it <= rubbing_ticks

// The ticks that are left of each part of the towel's work.
pub data Towel { bowing: BowingTicks = bowing_ticks, rubbing: RubbingTicks = rubbing_ticks }

// What the player's hand is doing to the head.
pub type Hand = away | holding(Degrees) | dunking(ticks_left: Int) | toweling(Towel)

// Other files can't write `liquid` or `felt`, which change only in `Bird.tick`.
pub type Bird {
  pub readonly liquid: Liquid = Liquid(),
  pub readonly felt: Felt = Felt(),
  pub readonly warmth: Warmth = Warmth {},
  pub readonly swing: Swing = Swing {},
  pub pivot: Pivot = 0,
  pub stance: Stance = :close,
  pub hand: Hand = :away,
  pub is_warmed: Bool = false,
  climb: Trickle = Trickle {},
  vapor: Trickle = Trickle {},
}

pub fn Bird.new() -> Bird { Bird {} }

pub fn Bird.pose(self) -> Pose {
  claim result.degrees == @swing.degrees() and result.pivot == @pivot

  Pose { degrees: @swing.degrees(), pivot: @pivot }
}

pub fn Bird.is_uncovered(self) -> Bool { @liquid.is_uncovered(@pose()) }

pub fn Bird.is_toweled(self) -> Bool { @hand is :toweling(_) }

pub fn Bird.is_climbing(self) -> Bool {
  if @is_toweled() { return false }
  not @is_uncovered() and @liquid.head < liquid.head_capacity and @flow_rate() > 2.0
}

pub fn Bird.flick(edit self) {
  @hand = :away
  @swing.push(flick_speed)
}

pub fn Bird.dunk(edit self) { @hand = :dunking(dunk_ticks) }

pub fn Bird.towel(edit self) {
  if not @is_toweled() { @hand = :toweling(Towel {}) }
  @is_warmed = false
}

pub fn Bird.set_warmed(edit self, is_on: Bool) {
  if is_on and @is_toweled() { @hand = :away }
  @is_warmed = is_on
}

pub fn Bird.leave_alone(edit self) {
  @hand = :away
  @is_warmed = false
}

// The units of water a second that the head is losing. Felt that's nearly dry or very cold loses
// less, and under the towel none goes to the air.
pub fn Bird.evaporation(self, air: Air) -> F64 {
  if @felt.water == 0 or @is_toweled() { return 0.0 }
  dampness = min(0.3 + F64(@felt.water) / 500.0, 1.0)
  air.thirst() * dampness * @warmth.volatility() * (1.0 + @swing.speed.abs() / 400.0)
}

pub spec fn is_drinking(bird: Bird, cup: Cup) -> Bool {
  water.is_tip_in_water(cup, bird.pose(), bird.stance)
}

// The brief's rules, for one tick of one bird. `cup` is its cup as that tick found it.
pub spec fn keeps_rules(before: Bird, after: Bird, cup: Cup) -> Bool {
  has_drained = after.liquid.neck < before.liquid.neck or after.liquid.head < before.liquid.head
  is_wetter = after.felt.water > before.felt.water
  is_uncovered = liquid.is_end_out_of_pool(before.liquid, after.pose())
  (not has_drained or is_uncovered)
    and (not is_uncovered or after.liquid.belly >= before.liquid.belly)
    and (not is_wetter or is_drinking(after, cup))
}

// After the towel's fresh start, she's just like a new bird but for her pivot and stance.
spec fn is_fresh(bird: Bird) -> Bool {
  bird.felt.water == 0
    and bird.liquid.belly == 1000
    and bird.warmth == Warmth { head: 22.0, belly: 22.0 }
    and bird.swing == Swing { tilt: 3.0, speed: 0.0 }
    and identical(bird, Bird { pivot: bird.pivot, stance: bird.stance })
}

// The most ticks that the towel can still take, which is never more than five seconds' worth.
spec fn towel_ticks_left(bird: Bird) -> Int {
  claim 0 <= result <= 5 * ticks.per_second and (result > 0) == bird.is_toweled()

  :toweling(towel) = bird.hand else return 0
  towel.bowing + (bird.liquid.neck + bird.liquid.head + 1) / 2 + towel.rubbing
}

// Each tick brings the towel nearer to its end, and it ends only with a fresh bird.
pub spec fn keeps_towel_rules(before: Bird, after: Bird) -> Bool {
  if not before.is_toweled() { return not after.is_toweled() }
  towel_ticks_left(after) < towel_ticks_left(before) and (after.is_toweled() or is_fresh(after))
}

pub fn Bird.tick(edit self, edit cup: Cup, air: Air) {
  claim keeps_rules(old self, self, old cup)
  claim keeps_towel_rules(old self, self)
  claim @pivot == old @pivot and @stance == old @stance
  claim old cup.water - 12 <= cup.water <= old cup.water
  claim @felt.water - old @felt.water <= old cup.water - cup.water

  // A cup loses water only to a beak that's in it, and such a beak drinks unless it's soaked.
  claim if cup.water < old cup.water { is_drinking(self, old cup) }
  claim if is_drinking(self, old cup) and old @felt.water < water.felt_capacity {
    cup.water < old cup.water and @felt.water > 0
  }

  match @hand {
    :away => {
      @swing.fall(@liquid, @pivot)
      @run_in(air)
    }
    :holding(degrees) => {
      @swing.follow(degrees)
      @run_in(air)
    }
    :dunking(ticks_left) => {
      @swing.follow(shape.furthest_forward)
      @hand = if ticks_left > 1 { :dunking(ticks_left - 1) } else { :away }
      @run_in(air)
    }
    :toweling(towel) => if @liquid.raised() > 0 { @tip_out(towel) } else { @rub(towel) }
  }

  @felt.soak(edit cup, @pose(), @stance)
}

// Heat, liquid and vapor move as the air and the bird's tilt have them do.
fn Bird.run_in(edit self, air: Air) {
  evaporation = @evaporation(air)
  @warmth.exchange(evaporation, @is_warmed)
  if @is_uncovered() { @warmth.mix() }
  @liquid.flow(@pose(), @climb.units(@flow_rate()))
  @felt.dry(@vapor.units(evaporation))
}

// Even the towel can only drain a neck by tilting it, and the last drops take a full bow.
fn Bird.tip_out(edit self, towel: Towel) {
  if towel.bowing > 0 {
    @swing.follow(shape.furthest_forward)
    @hand = :toweling(Towel { ..towel, bowing: towel.bowing - 1 })
  } else {
    @swing = Swing { tilt: F64(shape.furthest_forward) }
  }

  @warmth.settle()
  if @is_uncovered() { @liquid.flow(@pose(), towel_drain) }
}

fn Bird.rub(edit self, towel: Towel) {
  @felt.dry(@felt.water.ceil_div(towel.rubbing))
  if towel.rubbing > 1 {
    @swing.follow(Swing {}.degrees())
    @warmth.settle()
    @hand = :toweling(Towel { ..towel, rubbing: towel.rubbing - 1 })
  } else {
    // She's all but there by now. Making it exact gives every bird the very same start.
    self = Bird { liquid: @liquid, felt: @felt, pivot: @pivot, stance: @stance }
  }
}

// The units of liquid a second that are moving, whichever way the neck lets them go.
fn Bird.flow_rate(self) -> F64 {
  clearance = F64(@liquid.clearance(@pose())) / F64(shape.fine)
  if clearance > 0.0 { return 260.0 + 45.0 * clearance }

  // Swinging up out of a bow flings the liquid toward the belly. If it could climb then, a strong
  // chill would tip the bird back into the cup before it was up.
  if @hand == :away and @swing.is_leaving_bow() { return 0.0 }

  // The gap in temperature has to hold up the column, which gets easier as the bird leans.
  height = F64(@liquid.neck) + 0.25 * F64(@liquid.head)
  burden = height / liquid.units_per_degree * @swing.tilt.to_radians().cos()
  min(200.0 * (@warmth.gap() - burden), 170.0)
}
