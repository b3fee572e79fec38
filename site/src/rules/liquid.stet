// The colored liquid that's sealed in a bird.
import ./shape { Point, Pose }

pub const total_units = 1000
pub const neck_capacity = 200
pub const head_capacity = 200

// How much of an upright neck fills for each degree that the head is colder than the belly.
pub const units_per_degree = 70.0

// Other files can't write these fields, so `Liquid.flow` is the only way that liquid moves.
pub type Liquid { pub readonly belly: Int, pub readonly neck: Int, pub readonly head: Int }
  claim @belly + @neck + @head == 1000 and @belly >= 0
  claim 0 <= @neck <= neck_capacity and 0 <= @head <= head_capacity
  // Liquid can only get to the head by filling the neck.
  claim @head == 0 or @neck == neck_capacity

pub fn Liquid.new() -> Liquid {
  claim result.belly == total_units

  Liquid { belly: total_units, neck: 0, head: 0 }
}

pub fn Liquid.raised(self) -> Int {
  claim result + @belly == 1000

  @neck + @head
}

// How far the pool's surface is above the middle of the belly, in thousandths. The belly is a ball,
// so tilting doesn't change this.
pub fn Liquid.surface(self) -> Int {
  claim result == 3000 - 25 * (@neck + @head)

  (@belly - 880) * 25
}

// How far the neck's lower end is above the pool, in thousandths. It's negative while it's under.
pub fn Liquid.clearance(self, pose: Pose) -> Int {
  pose.locate(shape.neck_end).up - pose.locate(shape.belly_center).up - @surface()
}

// What the brief means by uncovering the neck's lower end. The claims hold the code to this, so it
// has numbers of its own. A full pool comes 3000 thousandths above the middle of the belly, and
// each unit that leaves it takes off 25.
pub spec fn is_end_out_of_pool(liquid: Liquid, pose: Pose) -> Bool {
  end = pose.locate(Point { ahead: -8, up: -84 })
  middle = pose.locate(Point { ahead: 0, up: -58 })
  end.up > middle.up + 3000 - 25 * (liquid.neck + liquid.head)
}

pub fn Liquid.is_uncovered(self, pose: Pose) -> Bool {
  claim result == is_end_out_of_pool(self, pose)

  // It takes a deep bow to uncover the neck, however little is left in the belly.
  claim if pose.degrees < 55 { not result }

  // A full bow always does, so liquid is never trapped in the head.
  claim if pose.degrees == shape.furthest_forward { result }

  @clearance(pose) > 0
}

// Lets up to `units` drain if the neck's lower end is uncovered, and otherwise draws them up.
pub fn Liquid.flow(edit self, pose: Pose, units: Size) {
  spec was_uncovered = (old self).is_uncovered(pose)
  claim if @neck < old @neck or @head < old @head { was_uncovered }
  claim if was_uncovered { @raised() == max(old @raised() - units, 0) }
  claim if not was_uncovered {
    @raised() == min(old @raised() + units, neck_capacity + head_capacity)
  }

  moved = if @is_uncovered(pose) {
    -min(units, @raised())
  } else {
    min(units, neck_capacity + head_capacity - @raised())
  }

  raised = @raised() + moved
  @belly -= moved
  @neck = min(raised, neck_capacity)
  @head = raised - @neck
}
