// A tomato plant, which drinks through its roots. It suffers if they find no water, or no air.
import shading { Vec2, mix, saturate, smoothstep }
import ./bed { Bed, has_only_lost }
import ./clock
import ./grid
import ./roots { Roots }
import ./soil { Cell }
import ./units { cell_height, milliliter, steps_per_day, steps_per_hour }

// A plant changes slowly, so it takes a turn only once in this many steps.
pub const steps_per_turn = 10
const days_per_turn: F32 = F32(steps_per_turn) / steps_per_day

const days_to_full_size: F32 = 14
const seedling_daily_need: F32 = 70 * milliliter
const full_size_daily_need: F32 = 400 * milliliter

// The most that one segment of root can drink in a day, from moist soil.
const segment_daily_draw: F32 = 4.5 * milliliter

pub table Condition | label: Str {
  thriving          | "Thriving"
  recovering        | "Recovering"
  thirsty           | "Thirsty"
  drowning          | "Drowning"
  dead              | "Dead"
}

// A stretch of a plant's life in which its condition stayed the same.
pub data Spell { condition: Condition, steps: Int }

// `health`, `thirst` and `drowning` run from 0.0 to 1.0. `growth` counts days, which pass more
// slowly for a plant that's ailing.
pub type Plant {
  pub readonly roots: Roots = Roots.new(),
  pub readonly health: F32 = 1,
  pub readonly thirst: F32 = 0,
  pub readonly drowning: F32 = 0,
  pub readonly growth: F32 = 0,
  pub readonly diary: List<Spell> = [],
}
  claim every spell in @diary { spell.steps > 0 }

// How long it has lived, and how much of that it has spent thriving.
pub spec fn Plant.age(self) -> Int { @diary.sum(spell => spell.steps) }

pub spec fn Plant.time_thriving(self) -> Int {
  @diary.sum(spell => if spell.condition == :thriving { spell.steps } else { 0 })
}

pub fn Plant.new() -> Plant {
  claim result.is_alive() and result.age() == 0

  Plant {}
}

// From 0.0 for a seedling to 1.0 for a full-grown plant.
pub fn Plant.size(self) -> F32 { saturate(@growth / days_to_full_size) }

pub fn Plant.is_alive(self) -> Bool { @health > 0 }

pub fn Plant.condition(self) -> Condition {
  claim (result == :dead) == not @is_alive()

  if not @is_alive() { return :dead }
  if @drowning > 0.4 { return :drowning }
  if @thirst > 0.3 { return :thirsty }
  if @health < 0.7 { :recovering } else { :thriving }
}

// How short of air a cell is, from 0.0 to 1.0.
pub fn sogginess(cell: Cell) -> F32 { smoothstep(0.76, 0.88, cell.wetness()) }

// How easily a root drinks from a cell, from 0.0 to 1.0. That depends on suction and not on
// wetness, so clay that is a third full has nothing to give.
pub fn ease_of_drinking(cell: Cell) -> F32 {
  if not cell.material.is_soil() or cell.water == 0 { return 0 }
  centimeters = F32(max(cell.suction, 0)) / cell_height
  saturate(1.1 / (1 + centimeters / 150) - 0.13) * saturate(cell.wetness() * 12)
}

// Roots like soil that has both water and air, and they push slowly through clay and stones.
fn appeal(bed: Bed, point: Vec2) -> F32 {
  cell = bed.cells[grid.place_at(point) else return 0]
  softness: F32 = match cell.material {
    :gravel => 0.12
    :clay => 0.6
    else => 1
  }

  ease_of_drinking(cell) * (1 - sogginess(cell) * 0.9) * softness
}

pub fn Plant.take_turn(edit self, edit bed: Bed, time: Int) {
  claim has_only_lost(bed, old bed, :drunk) and bed.drunk >= old bed.drunk

  // Nothing about a dead plant ever changes, and it drinks nothing.
  spec was_alive = old @is_alive()
  claim if not was_alive { identical(self, old self) and identical(bed, old bed) }

  // A living one is a turn older, and the turn counts as healthy only if it ends up thriving.
  claim if was_alive { has_aged_a_turn(self, old self) }

  if not @is_alive() { return }
  daily_need = mix(seedling_daily_need, full_size_daily_need, @size())
  need = daily_need * days_per_turn * clock.drying_power(time)
  shortfall = 1 - F32(drink(@roots, edit bed, need)) / need

  // Leaves droop within a few hours of running short, and roots can hold their breath for longer.
  @thirst = mix(@thirst, saturate(shortfall), days_per_turn * 4)
  @drowning = mix(@drowning, soggy_share(@roots, bed), days_per_turn * 3)
  @thrive_or_suffer()
  @write_diary()
  if time % steps_per_hour == 0 {
    @roots.grow((160 + @size() * 700).to_int_clamped(), point => appeal(bed, point))
  }
}

pub spec fn has_aged_a_turn(plant: Plant, earlier: Plant) -> Bool {
  healthy = if plant.condition() == :thriving { steps_per_turn } else { 0 }
  plant.age() == earlier.age() + steps_per_turn
    and plant.time_thriving() == earlier.time_thriving() + healthy
}

fn Plant.thrive_or_suffer(edit self) {
  stress = max(smoothstep(0.2, 0.8, @thirst), smoothstep(0.3, 0.8, @drowning))
  @health = saturate(@health + mix(0.12, -0.3, stress) * days_per_turn)
  @growth += (1 - stress) * @health * days_per_turn
}

fn Plant.write_diary(edit self) {
  condition = @condition()
  if @diary.last()?.condition != condition { @diary.push(Spell { condition, steps: 0 }) }
  @diary[@diary.size - 1].steps += steps_per_turn
}

// How long it has spent thriving, which is what the planters are judged by.
pub fn Plant.healthy_steps(self) -> Int {
  claim result == @time_thriving() and 0 <= result <= @age()

  @diary.filter(spell => spell.condition == :thriving).sum(spell => spell.steps)
}

// Shares `need` among the roots, by how easily each can drink, and returns what they got.
fn drink(roots: Roots, edit bed: Bed, need: F32) -> Int {
  claim has_only_lost(bed, old bed, :drunk) and result == bed.drunk - old bed.drunk >= 0

  // A plant can't drink water that its roots haven't reached.
  claim every place in 0..grid.cell_count {
    bed.cells[place] == (old bed).cells[place]
      or any segment in roots.segments { segment.place == place }
  }

  draws = roots.segments.map(segment => {
    ease_of_drinking(bed.cells[segment.place]) * segment_daily_draw * days_per_turn
  })

  effort = min(need / max(draws.sum(), 1), 1)
  var drunk = 0
  for k, segment in roots.segments {
    drunk += bed.lose(segment.place, (draws[k] * effort).to_int_clamped(0, milliliter), :drunk)
  }

  drunk
}

fn soggy_share(roots: Roots, bed: Bed) -> F32 {
  roots.segments.sum(segment => sogginess(bed.cells[segment.place])) / F32(roots.segments.size)
}
