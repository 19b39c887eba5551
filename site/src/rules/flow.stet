// How much water passes from one cell to its neighbor in a step. This is Darcy's law, in which
// gravity and suction are two parts of one quantity, the head.
import ./soil { Cell, Water }
import ./units { cell_height, millimeter, steps_per_day }

// How far one cell is above its neighbor.
pub type Drop = Int where -cell_height <= it <= cell_height

// Water stays where it is if the heads differ by no more than a fifth of a millimeter.
const least_fall = 20

// How much higher the head is in `from` than in `to`. Water runs from high head to low, so it sinks
// unless the soil above pulls hard enough to hold it up.
fn fall(from: Cell, to: Cell, drop: Drop) -> Int { drop - from.suction + to.suction }

// There's a fall, room for the water, and a path that can carry a nanoliter of it in a step.
spec fn is_free_to_move(from: Cell, to: Cell, drop: Drop) -> Bool {
  drop - from.suction > millimeter / 5 - to.suction
    and to.water < to.material.pore_space()
    and conductivity(from, to) * fall(from, to, drop) >= steps_per_day
}

// The water that passes between two cells, when `first` is `drop` above `second`. It's negative if
// the water goes from the second to the first.
pub fn flow(first: Cell, second: Cell, drop: Drop) -> Int {
  claim never panics
  claim terminates
  claim -min(second.water, first.room()) <= result <= min(first.water, second.room())

  // Water only moves toward lower head, which is height less suction, and it does move if it can.
  claim if result > 0 { drop - first.suction > -second.suction }
  claim if result < 0 { drop - first.suction < -second.suction }
  claim if is_free_to_move(first, second, drop) { result > 0 }
  claim if is_free_to_move(second, first, -drop) { result < 0 }

  // So much never moves that some of it would have to run back.
  spec first_head_after = drop - first.material.suction_at(first.water - result)
  spec second_head_after = -second.material.suction_at(second.water + result)
  claim if result > 0 { first_head_after >= second_head_after }
  claim if result < 0 { first_head_after <= second_head_after }

  if fall(first, second, drop) > 0 {
    downhill_flow(first, second, drop)
  } else {
    -downhill_flow(second, first, -drop)
  }
}

fn downhill_flow(from: Cell, to: Cell, drop: Drop) -> Water {
  push = fall(from, to, drop)
  if push <= least_fall or from.water == 0 { return 0 }

  // A micrometer a day over a cell's face is a nanoliter a day for each unit of fall.
  var amount = min(conductivity(from, to) * push / steps_per_day, min(from.water, to.room()))

  // A minute is a long time for coarse, wet soil, which would overshoot and slosh to and fro.
  while amount > 0 and fall_after(from, to, drop, amount) < 0 {
    // A single nanoliter never overshoots, so the halving stops before it gets to nothing.
    proof soil.suction_falls_gently(from.material, from.water - 1)
    proof soil.suction_falls_gently(to.material, to.water)
    amount /= 2
  }

  amount
}

// Water goes only as fast as one cell can give it up and the other can take it in.
fn conductivity(from: Cell, to: Cell) -> Int {
  min(from.material.conductivity_at(from.water), to.material.full_conductivity())
}

fn fall_after(from: Cell, to: Cell, drop: Drop, amount: Water) -> Int {
  proved require amount <= from.water and amount <= to.room()

  drop - from.material.suction_at(from.water - amount) + to.material.suction_at(to.water + amount)
}
