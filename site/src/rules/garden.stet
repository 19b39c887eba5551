// Three matching planters, and the one barrel of rain that waters them for a season.
import shading { Vec2 }
import ./bed { has_given_back }
import ./clock
import ./design { Design, Method, has_same_places }
import ./plant { Plant, steps_per_turn }
import ./planter { Planter, is_only_rearranged, is_painted_with, reused_at }
import ./soil { Material }
import ./spray { Spray }
import ./surface
import ./units { liter }
import ./watering { Ration }

pub const planter_count = 3
pub type PlanterId = Int where 0 <= it < planter_count

// Each planter may have a third of the rain.
pub const harvest = 24 * liter
pub const share = harvest / planter_count

pub type Garden {
  pub readonly planters: List<Planter>,
  pub readonly barrel: Int = harvest,
  pub readonly time: Int = clock.morning,
} where planters.size == planter_count
  // What's gone from the barrel is exactly what the planters have received and not given back.
  claim harvest - @barrel == received_by(@planters)
  // No planter takes another's share.
  claim every id in 0..planter_count { @planters[id].bed.received <= share }
  // No diary is ahead of the clock, and a living plant's is less than a turn behind it.
  claim every id in 0..planter_count { keeps_time(@planters[id].plant, @time - clock.morning) }
  // Nobody starts a season or a round ahead or behind.
  claim every id in 0..planter_count { @planters[id].tally.keeps_to_round(@time) }

spec fn keeps_time(plant: Plant, elapsed: Int) -> Bool {
  0 <= elapsed
    and plant.age() <= elapsed
    and (not plant.is_alive() or plant.age() == elapsed - elapsed % steps_per_turn)
}

spec fn received_by(planters: [Planter]) -> Int {
  planters[0].bed.received + planters[1].bed.received + planters[2].bed.received
}

// The rule of the world, from end to end: water stored, drained, evaporated and drunk adds up
// exactly to what's gone from the barrel, and the barrel never gives more than it had.
pub proof fn every_drop_is_accounted_for(garden: Garden) {
  spec beds = garden.planters.map(planter => planter.bed)
  claim harvest - garden.barrel
    == beds.sum(bed => bed.cells.sum(cell => cell.water) + bed.drained + bed.evaporated + bed.drunk)
  claim 0 <= garden.barrel <= harvest
}

// No plant is credited with more healthy time than the season has had.
pub proof fn healthy_time_has_really_passed(garden: Garden, id: PlanterId) {
  claim 0 <= garden.planters[id].plant.healthy_steps() <= garden.time - clock.morning
}

pub fn Garden.new(designs: [Design]) -> Garden {
  require designs.size == planter_count
  claim result.time == clock.morning
  claim every planter in result.planters { planter.plant.is_alive() }
  claim every id in 0..planter_count { result.planters[id].design == designs[id] }

  var garden = Garden { planters: designs.map(design => Planter.new(design)) }
  for id in 0..planter_count {
    // Watering in leaves the designs and the seedlings alone.
    invariant every k in 0..planter_count {
      garden.planters[k].design == designs[k] and garden.planters[k].plant.is_alive()
    }

    garden.water_in(id)
  }

  garden
}

fn Garden.water_in(edit self, id: PlanterId) {
  claim differs_only_in(self, old self, id)
  claim @planters[id].design == (old @planters)[id].design
  claim identical(@planters[id].plant, (old @planters)[id].plant)

  @barrel -= @planters[id].water_in(@share_left(id))
}

pub fn Garden.share_left(self, id: PlanterId) -> Size { share - @planters[id].bed.received }

// The clock and the other two planters are as they were.
spec fn differs_only_in(garden: Garden, earlier: Garden, id: PlanterId) -> Bool {
  garden.time == earlier.time and every other in 0..planter_count {
    other == id or identical(garden.planters[other], earlier.planters[other])
  }
}

// Waters a planter from its share of the barrel. What doesn't go in stays in the barrel.
pub fn Garden.water(edit self, id: PlanterId, spray: Spray, amount: Size) {
  claim 0 <= old @barrel - @barrel <= amount
  claim old @barrel - @barrel == min(amount, old @share_left(id))
    or surface.is_brimming(@planters[id].bed)
  claim differs_only_in(self, old self, id)
  claim identical(@planters[id].plant, (old @planters)[id].plant)

  // Pouring doesn't count toward the ration.
  claim @planters[id].tally == (old @planters)[id].tally

  @barrel -= @planters[id].water(spray, min(amount, @share_left(id)))
}

// Whether the timetable has water going into this planter now.
pub fn Garden.is_watering(self, id: PlanterId) -> Bool {
  planter = @planters[id]
  planter.tally.is_due(planter.design.method, @time)
    and planter.wants_water()
    and @share_left(id) > 0
}

// When a planter that was watered ahead gets its next water. It's none if there's no more to come.
pub fn Garden.resumes_at(self, id: PlanterId) -> Int? {
  spec own = @planters[id]
  claim if @share_left(id) > 0 {
    result is none or result == own.tally.resumes_at(own.design.method, @time)
  }

  // A share that has run out has to wait for its bowl as well.
  claim if @share_left(id) == 0 and result is some(time) {
    reused_at(own, clock.next_morning(@time)) > 0
      and own.tally.resumes_at(own.design.method, @time) is some(due)
      and time == max(due, clock.next_morning(@time))
  }

  planter = @planters[id]
  if not planter.plant.is_alive() { return none }
  due_at = try planter.tally.resumes_at(planter.design.method, @time)
  if @share_left(id) > 0 { return due_at }
  if not planter.design.is_reusing or planter.bed.drained == 0 { return none }
  max(due_at, clock.next_morning(@time))
}

pub fn Garden.step(edit self, ration: Ration) {
  claim terminates
  claim @time == old @time + 1

  // Each planter ends up just as it would if the other two weren't there.
  claim every id, before in old @planters {
    if emptied_alone(before, old @time) returns emptied {
      if watered_alone(emptied, ration, old @time) returns watered {
        if stepped_alone(watered, emptied, ration, old @time) returns alone {
          identical(@planters[id], alone)
        }
      }
    }
  }

  // Reuse adds nothing to the ration.
  claim every id, before in old @planters {
    spec given = @planters[id].bed.received - before.bed.received + reused_at(before, old @time)
    is_within_ration(given, before, ration, old @time)
  }

  // A dead plant's record is final, and a living one never loses healthy time that it has had.
  claim every id, before in old @planters {
    before.plant.is_alive() or identical(@planters[id].plant, before.plant)
  }

  claim every id, before in old @planters {
    @planters[id].plant.time_thriving() >= before.plant.time_thriving()
  }

  for id in 0..planter_count { @reuse(id) }
  var given: [Size; planter_count] = [0; planter_count]
  for id in 0..planter_count { given[id] = @water_by_timetable(id, ration) }

  // Emptying a bowl doesn't change what's due.
  prove every id, before in old @planters {
    is_within_ration(given[id], before, ration, @time)
      and given[id] == @planters[id].bed.received - before.bed.received + reused_at(before, @time)
  }

  for id in 0..planter_count {
    // The plants that have had this step are a minute ahead. The prover is slow to find that.
    invariant every k in 0..planter_count {
      keeps_time(@planters[k].plant, @time - clock.morning + if k < id { 1 } else { 0 })
    }

    @planters[id].step(ration, given[id], @time)
  }

  @time += 1
}

// It was given no more than its ration made due at this time, and nothing if its plant was dead.
spec fn is_within_ration(given: Int, earlier: Planter, ration: Ration, time: Int) -> Bool {
  due = if earlier.plant.is_alive() { earlier.due(ration, time) } else { 0 }
  0 <= given <= due
}

fn Garden.reuse(edit self, id: PlanterId) {
  spec before = (old @planters)[id]
  spec amount = reused_at(before, old @time)
  claim differs_only_in(self, old self, id)
  claim identical(@planters[id], emptied_alone(before, @time))

  // What leaves the bowl goes into the barrel, and into this planter's own share.
  claim has_given_back(@planters[id].bed, before.bed, amount)
  claim @barrel == old @barrel + amount and @share_left(id) == old @share_left(id) + amount

  @barrel += @planters[id].reuse(@time)
}

// Returns the water that went in.
fn Garden.water_by_timetable(edit self, id: PlanterId, ration: Ration) -> Size {
  spec before = (old @planters)[id]
  spec due = before.due(ration, old @time)
  claim differs_only_in(self, old self, id) and identical(@planters[id].plant, before.plant)
  claim identical(@planters[id], watered_alone(before, ration, @time))
  claim result == @planters[id].bed.received - before.bed.received
  claim is_within_ration(result, before, ration, @time)

  // A planter that wants water gets all that's due, if its share lasts and it isn't brimming.
  claim if before.wants_water() and not surface.is_brimming(@planters[id].bed) {
    old @barrel - @barrel == min(due, share - before.bed.received)
  }

  if not @is_watering(id) { return 0 }
  in_barrel = @barrel
  @water(id, Spray.of(@planters[id].design, @time), @planters[id].due(ration, @time))
  in_barrel - @barrel
}

// These three say what a step does to one planter, with no garden around it. Only claims use them.
fn emptied_alone(take planter: Planter, time: Int) -> Planter {
  _ = planter.reuse(time)
  planter
}

fn watered_alone(take planter: Planter, ration: Ration, time: Int) -> Planter {
  (method, left) = (planter.design.method, share - planter.bed.received)
  if planter.tally.is_due(method, time) and planter.wants_water() and left > 0 {
    _ = planter.water(Spray.of(planter.design, time), min(planter.due(ration, time), left))
  }

  planter
}

fn stepped_alone(take planter: Planter, unwatered: Planter, ration: Ration, time: Int) -> Planter {
  planter.step(ration, planter.bed.received - unwatered.bed.received, time)
  planter
}

pub fn Garden.paint(edit self, id: PlanterId, center: Vec2, radius: F32, material: Material) {
  claim differs_only_in(self, old self, id) and @barrel == old @barrel
  claim is_only_rearranged(@planters[id], (old @planters)[id])
  claim is_painted_with(@planters[id], (old @planters)[id], material)

  @planters[id].paint(center, radius, material)
}

pub fn Garden.water_by(edit self, id: PlanterId, method: Method, x: Int?) {
  claim differs_only_in(self, old self, id) and @barrel == old @barrel
  claim is_only_rearranged(@planters[id], (old @planters)[id])
  claim @planters[id].design.method == method
  claim x is not none or has_same_places(@planters[id].design, (old @planters)[id].design)
  claim @planters[id].design.soils == (old @planters)[id].design.soils

  @planters[id].water_by(method, x)
}

// The switch itself moves no water.
pub fn Garden.set_reuse(edit self, id: PlanterId, is_on: Bool) {
  claim differs_only_in(self, old self, id) and @barrel == old @barrel
  claim identical(@planters[id].bed, (old @planters)[id].bed)
  claim is_only_rearranged(@planters[id], (old @planters)[id])
  claim @planters[id].design.is_reusing == is_on

  @planters[id].set_reuse(is_on)
}

pub fn Garden.arrange(edit self, id: PlanterId, design: Design) {
  claim differs_only_in(self, old self, id) and @barrel == old @barrel
  claim is_only_rearranged(@planters[id], (old @planters)[id]) and @planters[id].design == design

  @planters[id].arrange(design)
}

// The clock and the barrel are as they were, and so is each planter but for its design.
pub spec fn is_rearranged_from(garden: Garden, earlier: Garden) -> Bool {
  garden.time == earlier.time and garden.barrel == earlier.barrel and every id in 0..planter_count {
    is_only_rearranged(garden.planters[id], earlier.planters[id])
  }
}

pub fn Garden.designs(self) -> List<Design> {
  claim result.size == planter_count
  claim every id in 0..planter_count { result[id] == @planters[id].design }

  @planters.map(planter => planter.design)
}

pub fn Garden.is_over(self) -> Bool { @planters.all(planter => not planter.plant.is_alive()) }
