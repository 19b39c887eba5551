// A glass planter, with its soil, its plant and its way of being watered.
import shading { Vec2 }
import ./bed { Bed, has_given_back, has_kept_what_fits, has_only_gained }
import ./clock
import ./design { Design, Method, has_same_places }
import ./grid { cell_count, columns }
import ./plant { Plant, steps_per_turn }
import ./pot
import ./roots
import ./soil { Material }
import ./spray { Spray }
import ./surface
import ./units { milliliter, steps_per_day }
import ./watering { Ration, Tally }

// Wet, bare soil loses four millimeters a day, which is this much from each column.
const daily_evaporation: F32 = 4 * milliliter

// A seedling is watered in with this much for each cell of its root ball.
const soaking = 3 * milliliter
const root_ball_radius: F32 = 6

pub type Planter {
  pub readonly design: Design,
  pub readonly bed: Bed,
  pub readonly plant: Plant,
  pub readonly tally: Tally = Tally {},
}
  // The design describes the bed, so a new bed that's made from it has the same materials.
  claim is_laid_out(@bed, @design)

spec fn is_laid_out(bed: Bed, design: Design) -> Bool {
  every place in 0..cell_count { bed.cells[place].material == design.material_at(place) }
}

pub fn Planter.new(take design: Design) -> Planter {
  claim result.design == old design and result.bed.received == 0 and result.tally == Tally {}
  claim result.plant.is_alive() and result.plant.age() == 0

  bed = Bed.new(List.filled_by(cell_count, place => design.material_at(place)))
  Planter { design, bed, plant: Plant.new() }
}

// Soaks the root ball, using no more than `most`. Returns the water that it took.
pub fn Planter.water_in(edit self, most: Size) -> Size {
  claim result <= most and @bed.received == old @bed.received + result
  claim identical(self, Planter { ..old self, bed: @bed }) and has_only_gained(@bed, old @bed)

  var used = 0
  for place in 0..cell_count {
    is_in_ball = (grid.center_of(place) - roots.crown).length() < root_ball_radius
    if is_in_ball and @bed.cells[place].material.is_soil() {
      used += @bed.pour(place, min(soaking, most - used))
    }
  }

  used
}

// Shares `amount` evenly among the spray's columns, and returns how much of it went in.
pub fn Planter.water(edit self, spray: Spray, amount: Size) -> Size {
  claim result <= amount and @bed.received == old @bed.received + result
  claim result == amount or surface.is_brimming(@bed)
  claim identical(self, Planter { ..old self, bed: @bed }) and has_only_gained(@bed, old @bed)

  var used = 0
  for column in spray.first..=spray.last {
    used += surface.sprinkle(edit @bed, column, (amount - used) / (spray.last - column + 1))
  }

  used
}

// With Reuse on, the bowl is emptied at seven each morning. Returns the water that was in it.
pub fn Planter.reuse(edit self, time: Int) -> Size {
  claim result == reused_at(old self, time)
  claim identical(self, Planter { ..old self, bed: @bed })
    and has_given_back(@bed, old @bed, result)

  if @design.is_reusing and time == clock.next_morning(time) { @bed.empty_bowl() } else { 0 }
}

// What goes back to the barrel in the minute that starts at this time.
pub spec fn reused_at(planter: Planter, time: Int) -> Int {
  is_seven = time.floor_mod(24 * 60) == 7 * 60
  if planter.design.is_reusing and is_seven { planter.bed.drained } else { 0 }
}

pub fn Planter.due(self, ration: Ration, time: Int) -> Size {
  @tally.due(@design.method, ration, time)
}

// The gardener doesn't water a dead plant, or fill a pot past its neck.
pub fn Planter.wants_water(self) -> Bool {
  claim if result { @plant.is_alive() }
  claim if @design.method != :pot { result == @plant.is_alive() }

  is_pot_full =
    @design.method == :pot and surface.depth_of_surface(@bed, @design.pot_x) < pot.rim_y + 2
  @plant.is_alive() and not is_pot_full
}

// It has just been `given` this much of what its ration made due.
pub fn Planter.step(edit self, ration: Ration, given: Size, time: Int) {
  claim @bed.received == old @bed.received and @design == old @design
  claim @tally == (old @tally).after_step(@design.method, ration, given, time)
  claim if (old @tally).keeps_to_round(time) { @tally.keeps_to_round(time + 1) }
  claim never uses Bed.refill
  claim Bed.seep.calls.size == 1 and Bed.drain.calls.size == 1
  claim if old @plant.is_alive() and (time + 1) % steps_per_turn == 0 {
    plant.has_aged_a_turn(@plant, old @plant)
  } else {
    identical(@plant, old @plant) and @bed.drunk == old @bed.drunk
  }

  @tally = @tally.after_step(@design.method, ration, given, time)
  @bed.seep()
  @bed.drain()
  demand = daily_evaporation * clock.drying_power(time) / steps_per_day
  for column in 0..columns {
    surface.evaporate(edit @bed, column, demand.to_int_clamped(0, milliliter))
  }

  // A turn is taken once its minutes are over, so that the diary never runs ahead of the clock.
  if (time + 1) % steps_per_turn == 0 { @plant.take_turn(edit @bed, time + 1) }
}

pub fn Planter.paint(edit self, center: Vec2, radius: F32, material: Material) {
  claim is_only_rearranged(self, old self)
  claim is_painted_with(self, old self, material)
  claim @design.method == old @design.method and has_same_places(@design, old @design)

  @design.paint(center, radius, material)
  follow_design(edit @bed, @design)
}

// Any cell whose material has changed now has this one.
pub spec fn is_painted_with(planter: Planter, earlier: Planter, material: Material) -> Bool {
  every place, cell in planter.bed.cells {
    cell.material == material or cell.material == earlier.bed.cells[place].material
  }
}

pub fn Planter.water_by(edit self, method: Method, x: Int?) {
  claim is_only_rearranged(self, old self)
  claim @design.method == method and @design.soils == old @design.soils

  // A dripper or a pot moves only when it's given a place, and never moves the other.
  claim (method == :drip and x is not none) or @design.dripper_x == old @design.dripper_x
  claim (method == :pot and x is not none) or @design.pot_x == old @design.pot_x

  @settle_ration_for(method)
  @design.water_by(method, x)
  follow_design(edit @bed, @design)
}

pub fn Planter.set_reuse(edit self, is_on: Bool) {
  claim @design.is_reusing == is_on and identical(self, Planter { ..old self, design: @design })

  @design.set_reuse(is_on)
}

pub fn Planter.arrange(edit self, take design: Design) {
  claim is_only_rearranged(self, old self) and @design == old design

  @settle_ration_for(design.method)
  @design = design
  follow_design(edit @bed, @design)
}

// It's about to be watered by this method. Only a change of method is settled up.
fn Planter.settle_ration_for(edit self, method: Method) {
  if method != @design.method { @tally = @tally.for_new_method() }
}

// The plant is as it was, and so is its ration, unless that's been settled up for a new method.
// Each cell has kept all the water that fits, and the rest has drained.
pub spec fn is_only_rearranged(planter: Planter, earlier: Planter) -> Bool {
  is_same_method = planter.design.method == earlier.design.method
  identical(planter.plant, earlier.plant)
    and planter.tally
      == (if is_same_method { earlier.tally } else { earlier.tally.for_new_method() })
    and has_kept_what_fits(planter.bed, earlier.bed)
}

// Rearranging a planter as it already was changes nothing at all.
pub proof fn same_design_changes_nothing(planter: Planter, earlier: Planter) {
  claim if is_only_rearranged(planter, earlier) and planter.design == earlier.design {
    identical(planter, earlier)
  }

  if is_only_rearranged(planter, earlier) and planter.design == earlier.design {
    prove planter.bed.cells == earlier.bed.cells
  }
}

fn follow_design(edit bed: Bed, design: Design) {
  claim is_laid_out(bed, design) and has_kept_what_fits(bed, old bed)

  for place in 0..cell_count {
    material = design.material_at(place)
    if bed.cells[place].material != material { bed.refill(place, material) }
  }
}
