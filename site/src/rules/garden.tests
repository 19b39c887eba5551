import random
import ../tests/helpers/gardens {
  at, card_at, final_days, given_until, loam, received, run_for, run_until, set_out, use_up_share,
}
import ./experiments { Experiment }
import ./grid { Column, Place }
import ./ledger { Ledger }
import ./pot
import ./surface
import ./units { milliliter, steps_per_day, steps_per_hour }

test "a can and a drip take the same from the barrel, and an unwatered planter takes nothing" {
  set_time_limit(2m)
  var garden = Garden.new([loam(:can), loam(:drip), loam(:hand)])

  // A root ball has 56 cells.
  expect received(garden) == [168, 168, 168].map(n => n * milliliter)
  run_for(edit garden, 3 * steps_per_day, ration: 300)
  expect received(garden) == [1068, 1068, 168].map(n => n * milliliter)
  expect garden.barrel == 21_696 * milliliter
}

test "a can and a drip that change places at ten o'clock still get three days' ration each" {
  set_time_limit(2m)
  var garden = Garden.new([loam(:can), loam(:drip), loam(:hand)])
  run_for(edit garden, 3 * steps_per_hour)
  garden.water_by(0, :drip, 10)
  garden.water_by(1, :can, 10)
  run_for(edit garden, 69 * steps_per_hour)
  expect received(garden) == [168 + 1350, 168 + 1350, 168].map(n => n * milliliter)
}

// Runs until `time`, and returns the milliliters that a planter was due. A pot may turn some down.
fn due_until(edit garden: Garden, id: PlanterId, time: Int, ration: Ration = 450) -> F64 {
  var due = 0
  while garden.time < time {
    due += garden.planters[id].due(ration, garden.time)
    garden.step(ration)
  }

  F64(due) / milliliter
}

test "a can that follows a drip makes up the round at once, at its usual pace" {
  set_time_limit(2m)
  var garden = set_out(:three_ways)
  expect given_until(edit garden, at(1, 10))[1] == 56.25
  garden.water_by(1, :can, none)
  expect given_until(edit garden, at(1, 12, minute: 52))[1] == 1290.0
  expect given_until(edit garden, at(1, 12, minute: 53))[1] == 3.75
  expect given_until(edit garden, at(4, 7))[1] == 0.0
  expect given_until(edit garden, at(4, 10))[1] == 1350.0
}

test "a drip that follows a can waits until its timetable has caught up" {
  set_time_limit(2m)
  (hour, had, day) = each((10, 1350.0, 4), (8, 450.0, 2))
  var garden = set_out(:three_ways)
  expect given_until(edit garden, at(1, hour))[0] == had
  garden.water_by(0, :drip, none)
  while garden.time < at(day, 7) {
    expect [0, 1, 2].map(id => garden.resumes_at(id)) == [some(at(day, 7)), none, none]
    expect given_until(edit garden, garden.time + 1)[0] == 0.0
  }

  expect garden.is_watering(0) and garden.resumes_at(0) is none
  expect given_until(edit garden, at(4, 7))[0] == 1350.0 - had
}

test "a pot that follows half a can is due the other half, on its own mornings" {
  set_time_limit(2m)
  var garden = set_out(:three_ways)
  expect given_until(edit garden, at(1, 8, minute: 30))[0] == 675.0
  garden.water_by(0, :pot, none)
  expect garden.resumes_at(0) == at(2, 8)
  times = [at(2, 8), at(2, 9), at(3, 7), at(3, 9), at(4, 7)]
  expect times.map(time => due_until(edit garden, 0, time)) == [0.0, 225.0, 0.0, 450.0, 0.0]
}

test "by hand, the ration lapses at a drip's pace once its advance has run out" {
  set_time_limit(2m)
  (hour, had, made_up) = each((7, 0.0, 900.0), (10, 1350.0, 0.0))
  var garden = set_out(:three_ways)
  expect given_until(edit garden, at(1, hour))[0] == had
  garden.water_by(0, :hand, none)
  expect given_until(edit garden, at(2, 7))[0] == 0.0

  // What she pours herself doesn't count.
  garden.water(0, Spray.around(18, 4), 100 * milliliter)
  garden.water_by(0, :can, none)
  expect given_until(edit garden, at(2, 9))[0] == made_up
  expect given_until(edit garden, at(4, 7))[0] == 0.0 and garden.is_watering(0)
}

test "the slider alters only water that's still to come" {
  set_time_limit(2m)
  var garden = set_out(:three_ways)
  run_until(edit garden, at(1, 10))
  expect due_until(edit garden, 2, at(4, 7), ration: 200) == 400.0
  given = List.filled_by(3, id => received(garden)[id] - received(set_out(:three_ways))[id])
  expect given == [1_350_000_000, 631_250_000, 850_000_000]
}

test "nothing is made up or held back for the slider when the method changes too" {
  set_time_limit(2m)
  ration = each(240, 720)
  var garden = set_out(:three_ways)
  run_until(edit garden, at(1, 8))
  garden.water_by(0, :drip, none)
  garden.water_by(1, :can, none)

  // They've had one day's ration and one hour's, and the rest of the round is at the new rate.
  expect given_until(edit garden, at(4, 7), ration)[..2] == [F64(ration * 2), F64(ration * 71 / 24)]
}

test "a can gives the rest of the round, and doesn't make up what a full pot turned down earlier" {
  set_time_limit(2m)
  var garden = Garden.new(List.filled(3, Design.new(:pot, 10, _ => :clay)))

  // The pot takes all of the first morning's water, and only some of the next two.
  (day, rest_of_round) = each((2, 1600.0), (3, 800.0))
  run_until(edit garden, at(day, 7), ration: 800)
  had_today = given_until(edit garden, at(day, 9), ration: 800)[0]
  expect had_today < 600.0
  garden.water_by(0, :can, 10)

  // It's settled up to a whole minute of the drip, which is 0.56 mL.
  short_by = rest_of_round - had_today - due_until(edit garden, 0, at(4, 7), ration: 800)
  expect 0.0 <= short_by < 0.56
}

test "watering isn't said to resume by hand, after the last of a share, or for a dead plant" {
  set_time_limit(2m)
  var garden = Garden.new(List.filled(3, Design.new(:can, 15, _ => :gravel)))
  run_for(edit garden, 3 * steps_per_hour, ration: 300)
  for id, method in [Method.hand, :drip, :drip] { garden.water_by(id, method, none) }
  expect [0, 1, 2].map(id => garden.resumes_at(id)) == [none, some(at(4, 7)), some(at(4, 7))]

  while garden.share_left(1) > 0 {
    garden.water(1, Spray.around(18, 12), 30 * milliliter)
    garden.step(300)
  }

  expect garden.resumes_at(1) is none and garden.resumes_at(2) == at(4, 7)

  // The third is left dry, and then given a can and a drip in turn on the first morning of a round.
  garden.water_by(2, :hand, none)
  run_until(edit garden, at(7, 7), ration: 300)
  garden.water_by(2, :can, none)
  run_for(edit garden, steps_per_hour, ration: 300)
  garden.water_by(2, :drip, none)
  expect not garden.planters[2].plant.is_alive() and garden.resumes_at(2) is none
}

// A plain model of settling up, in nanoliters since the season began. `drip` is what a drip gives
// in a minute. `had` is all that a planter has been given, has turned down or has let lapse. `real`
// is what a drip will have given by the time that the water which it really got runs out.
data Model { drip: Int = 312_500, had: Int = 0, real: Int = 0 }

// Returns what's due in the next minute.
fn Model.settle(edit self, method: Method, minute: Int) -> Int {
  (pace, by_timetable) = match method {
    :can => (24, minute / 4320 * 4320 + min(minute % 4320 + 1, 180) * 24)
    :pot => (12, minute / 1440 * 1440 + min(minute % 1440 + 1, 120) * 12)
    :drip | :hand => (1, minute + 1)
  }

  amount = (by_timetable * @drip - @had).clamp(0, pace * @drip)
  @had += amount
  if method == :hand { 0 } else { amount }
}

fn Model.receive(edit self, given: Int, minute: Int) {
  @real = max(@real + given, (minute + 1) * @drip)
}

fn Model.change(edit self, from: Method, to: Method) {
  if from == to { return }
  @had = @real.ceil_div(@drip) * @drip
  @real = @had
}

test "however the methods change, each minute's water is what a plain model says" {
  set_time_limit(2m)
  minutes_apart = each(3, 40, 300, 1500)
  var garden = Garden.new([loam(:can), loam(:drip), loam(:pot)])
  var rng = random.new(minutes_apart), models = [Model {}; 3]
  for minute in 0..7 * steps_per_day {
    var expected = received(garden)
    for id in 0..3 {
      if rng.below(minutes_apart) == 0 {
        method = Method.all[rng.below(4)]
        models[id].change(garden.planters[id].design.method, method)
        garden.water_by(id, method, 10)
      }

      due = models[id].settle(garden.planters[id].design.method, minute)
      given = if garden.planters[id].wants_water() { due } else { 0 }
      models[id].receive(given, minute)
      expected[id] += given
      expect garden.is_watering(id) == (due > 0 and garden.planters[id].wants_water())
    }

    garden.step(450)
    expect received(garden) == expected
  }
}

test "whatever keeps its water from a planter, it's ahead only by what it really got" {
  set_time_limit(4m)
  minutes_apart = each(7, 60, 250, 900)

  var garden = Garden.new([
    Design.new(:can, 10, _ => :clay),
    Design.new(:pot, 10, _ => :clay),
    Design.of(Design.new(:can, 10, _ => :gravel).soils, :can, 10, 10, true),
  ])

  var rng = random.new(minutes_apart), models = [Model { drip: 500_000 }; 3]
  var in_round = [0, 0, 0], shortfalls = [0, 0, 0]
  for minute in 0..6 * steps_per_day {
    // Pouring by hand keeps the first brimming, fills the second's pot and uses up the third's
    // share.
    garden.water(0, Spray.around(18, 18), 10 * milliliter)
    if garden.planters[1].design.method == :pot {
      garden.water(1, Spray.around(10, 1), 20 * milliliter)
    }

    garden.water(2, Spray.around(18, 12), 30 * milliliter)
    if minute % 4320 == 0 { in_round = [0, 0, 0] }

    // A copy or an Undo changes the method by arranging the planter.
    for id in 0..3 {
      if rng.below(minutes_apart) > 0 { continue }
      var design = copy garden.planters[id].design
      method = Method.all[rng.below(4)]
      models[id].change(design.method, method)
      design.water_by(method, none)
      if rng.below(2) == 0 { garden.arrange(id, design) } else { garden.water_by(id, method, none) }
    }

    before =
      garden.planters.map(one => (one.due(720, garden.time), one.bed.received, one.bed.drained))
    garden.step(720)
    for id, (due, had, in_bowl) in before {
      planter = garden.planters[id]
      reused = if id == 2 and minute % 1440 == 0 { in_bowl } else { 0 }
      given = planter.bed.received - had + reused
      expect due == models[id].settle(planter.design.method, minute)
      models[id].receive(given, minute)
      in_round[id] += given
      expect in_round[id] <= 3 * 720 * milliliter
      if given < due and planter.plant.is_alive() { shortfalls[id] += 1 }
    }
  }

  expect shortfalls.all(count => count > 0)
}

test "however Reuse is switched, each share is what a plain model says, minute by minute" {
  set_time_limit(2m)
  minutes_apart = each(3, 300, 1500)
  var garden = Garden.new([Method.can, :drip, :can].map(one => Design.new(one, 15, _ => :gravel)))
  var rng = random.new(minutes_apart), models = [Model {}; 3], is_on = [false, true, true]
  var left = [0, 1, 2].map(id => garden.share_left(id)), mornings = 0
  for minute in 0..4 * steps_per_day + 1 {
    for id in 0..3 {
      if rng.below(minutes_apart) == 0 { is_on[id] = not is_on[id] }
      garden.set_reuse(id, is_on[id])
      planter = garden.planters[id]
      if is_on[id] and minute % 1440 == 0 and planter.bed.drained > 0 {
        left[id] += planter.bed.drained
        mornings += 1
      }

      due = models[id].settle(planter.design.method, minute)
      if planter.plant.is_alive() { left[id] -= due }
    }

    garden.step(450)
    expect [0, 1, 2].map(id => garden.share_left(id)) == left and garden.barrel == left.sum()
  }

  expect mornings > 0
}

test "planters that are arranged alike turn out alike" {
  set_time_limit(2m)
  var garden = Garden.new([loam(:drip), loam(:can), loam(:drip)])
  run_for(edit garden, steps_per_day, ration: 300)
  expect garden.planters[0] == garden.planters[2] and garden.planters[0] != garden.planters[1]
}

test "a clay pot gives more to dry soil than to wet, and is never overfilled" {
  set_time_limit(2m)

  // Gravel keeps the second planter's soil wet once it has been soaked, which is done gently enough
  // that no puddle runs into the pot.
  design = Design.new(:pot, 10, point => if point.y < 16 { :loam } else { :gravel })
  var garden = Garden.new([design, design, loam(:hand)])
  for _ in 0..2 * steps_per_day {
    if garden.time < steps_per_day { garden.water(1, Spray.around(28, 6), 2 * milliliter) }
    garden.step(800)
    expect pot_level(garden, 0) > pot.rim_y and pot_level(garden, 1) > pot.rim_y
  }

  // Both pots were full a day ago.
  expect water_in_pot(garden, 1) > water_in_pot(garden, 0) + 60 * milliliter
}

test "a shallow puddle beside a pot doesn't climb over its rim" {
  var garden = Garden.new(List.filled(3, Design.new(:pot, 10, _ => :clay)))

  // One of these eight columns is the rim, which stands two centimeters above the other seven.
  garden.water(0, Spray.around(15, 4), 80 * milliliter)
  in_neck = [9, 10].sum(column => surface.puddle(garden.planters[0].bed, column))
  expect in_neck <= 10 * milliliter
}

fn water_in_pot(garden: Garden, id: PlanterId) -> Int {
  garden.planters[id].bed.cells.filter(cell => cell.material == :air).sum(cell => Int(cell.water))
}

// How far down the water is in a planter's pot.
fn pot_level(garden: Garden, id: PlanterId) -> F32 {
  surface.depth_of_surface(garden.planters[id].bed, 10)
}

test "a planter that has had its share gets no more, and leaves the others theirs" {
  var garden = Garden.new([Design.new(:drip, 10, _ => :gravel), loam(:hand), loam(:hand)])
  for _ in 0..12 * steps_per_hour {
    garden.water(0, Spray.around(18, 12), 30 * milliliter)
    garden.step(300)
  }

  expect garden.share_left(0) == 0 and not garden.is_watering(0)
  expect garden.barrel == 2 * (share - 168 * milliliter)
}

test "the timetable stops watering a plant when it dies, but the gardener can still pour" {
  set_time_limit(2m)

  // All three are left dry until they die, and are then given one method each.
  var garden = Garden.new(List.filled(3, loam(:hand)))
  while not garden.is_over() and garden.time < 10 * steps_per_day { garden.step(300) }
  expect garden.is_over()
  for id, method in [Method.can, :drip, :pot] { garden.water_by(id, method, 10) }

  plants = garden.planters.map(planter => planter.plant)
  for _ in 0..3 * steps_per_day {
    expect [0, 1, 2].all(id => not garden.is_watering(id))
    garden.step(800)
  }

  expect received(garden) == [168, 168, 168].map(n => n * milliliter)
  garden.water(1, Spray.around(18, 4), 500 * milliliter)
  run_for(edit garden, steps_per_day, ration: 300)
  expect received(garden) == [168, 668, 168].map(n => n * milliliter)
  expect garden.planters.map(planter => planter.plant) == plants
}

test "a plant that drowns is watered until then, and its neighbor's water keeps coming" {
  set_time_limit(2m)
  soggy = Design.new(:drip, 18, point => if point.y < 6 { :loam } else { :gravel })
  var garden = Garden.new([soggy, loam(:drip), loam(:hand)])

  // This ration is half a milliliter a minute.
  while garden.planters[0].plant.is_alive() and garden.time < 10 * steps_per_day {
    garden.step(720)
  }

  by_then = 168 * milliliter + (garden.time - clock.morning) * milliliter / 2
  expect received(garden)[..2] == [by_then, by_then] and garden.share_left(0) > 0
  expect not garden.is_over()
  run_for(edit garden, steps_per_day, ration: 720)
  expect received(garden)[..2] == [by_then, by_then + 720 * milliliter]
}

test "healthy time is counted once it has passed, and never sooner" {
  var garden = Garden.new([loam(:can), loam(:drip), loam(:hand)])
  for minutes in 1..=25 {
    garden.step(300)
    expect garden.planters.all(planter => planter.plant.healthy_steps() == minutes / 10 * 10)
  }
}

test "with Reuse the gravel's plant lasts longest, and the other two are as they are without it" {
  set_time_limit(10m)
  var on = set_out(:three_soils, reusing: [2]), off = set_out(:three_soils)
  expect card_at(edit on, 2, at(4, 6)) == (381, 699) and Ledger.of(on).in_barrel == 20_303
  expect card_at(edit on, 2, at(4, 8)) == (15, 339) and Ledger.of(on).in_barrel == 20_589
  expect card_at(edit off, 2, at(4, 8)) == (1212, 1536)
  expect final_days(edit on) == [18.4, 19.9, 25.3] and final_days(edit off) == [18.4, 19.9, 8.5]

  run_until(edit off, on.time)
  expect on.planters[..2] == off.planters[..2]
}

test "with Reuse on for all three, the gravel layers' seasons end with empty bowls" {
  set_time_limit(10m)
  var garden = set_out(:gravel_myth, reusing: [0, 1, 2])
  expect final_days(edit garden) == [20.2, 16.5, 14.9]
  expect Ledger.of(garden).accounts.map(account => account.drained) == [0, 0, 0]
}

test "Reuse restarts a share that had run out, and what was missed isn't made up" {
  set_time_limit(10m)
  var garden = set_out(:three_soils)
  expect card_at(edit garden, 2, at(19, 12)).1 == 8000
  garden.set_reuse(2, true)
  expect card_at(edit garden, 2, at(20, 6)) == (5843, 8000) and not garden.is_watering(2)
  expect card_at(edit garden, 2, at(20, 8)) == (0, 2175) and garden.is_watering(2)
  expect given_until(edit garden, at(20, 9))[2] == 18.75
  expect final_days(edit garden)[2] == 23.6
}

test "turning Reuse off leaves what has gone back in the barrel" {
  set_time_limit(10m)
  var garden = set_out(:three_soils, reusing: [2])
  run_until(edit garden, at(4, 12))
  garden.set_reuse(2, false)
  expect card_at(edit garden, 2, at(5, 8)) == (405, 789)
  expect final_days(edit garden)[2] == 10.1
}

test "a bowl is emptied just before the watering at seven, and not a minute sooner" {
  set_time_limit(2m)
  var garden = set_out(:three_soils, reusing: [2])
  use_up_share(edit garden, 2)
  run_until(edit garden, at(2, 7))
  in_bowl = garden.planters[2].bed.drained
  expect in_bowl > 7000 * milliliter and garden.share_left(2) == 0

  // The drip gives 312,500 nL a minute.
  garden.step(450)
  expect garden.share_left(2) == in_bowl - 312_500
}

test "a share that has run out is said to resume once both its bowl and its timetable allow" {
  set_time_limit(2m)

  // After half an hour of the can, a drip's timetable has caught up by 19:00.
  (minutes_of_can, resumes) = each((30, at(2, 7)), (90, at(2, 19)))
  var garden = Garden.new(List.filled(3, Design.new(:can, 15, _ => :gravel)))
  run_for(edit garden, minutes_of_can)
  garden.water_by(0, :drip, none)
  use_up_share(edit garden, 0)
  expect garden.resumes_at(0) is none
  garden.set_reuse(0, true)
  expect garden.resumes_at(0) == resumes
  while garden.time < resumes {
    expect not garden.is_watering(0)
    garden.step(450)
  }

  garden.step(450)
  expect garden.is_watering(0)
}

test "a dead plant's bowl is emptied too, and that water can be poured by hand" {
  set_time_limit(2m)
  var garden = Garden.new(List.filled(3, Design.new(:hand, 10, _ => :gravel)))
  run_until(edit garden, at(7, 8), ration: 300)
  expect garden.is_over()
  use_up_share(edit garden, 0)
  garden.set_reuse(0, true)
  run_until(edit garden, at(8, 7), ration: 300)
  (in_bowl, in_barrel) = (garden.planters[0].bed.drained, garden.barrel)
  garden.step(450)
  expect in_bowl > 7000 * milliliter and garden.barrel == in_barrel + in_bowl

  garden.water(0, Spray.around(18, 4), 100 * milliliter)
  expect garden.share_left(0) == in_bowl - 100 * milliliter
}

type Chore =
  | pour(Column, u32)
  | paint(Place, Material)
  | water_by(Method, Column)
  | set_reuse(Bool)
  | wait

test "whatever the gardener does, the books add up to what left the barrel" (
  chores: List<(PlanterId, Chore)>,
) {
  var garden = Garden.new([loam(:can), loam(:drip), loam(:pot)])
  for (id, chore) in chores {
    match chore {
      :pour(x, amount) => garden.water(id, Spray.around(x, 4), amount)
      :paint(place, material) => garden.paint(id, grid.center_of(place), 3, material)
      :water_by(method, x) => garden.water_by(id, method, x)
      :set_reuse(is_on) => garden.set_reuse(id, is_on)
      :wait => run_for(edit garden, 5, ration: 300)
    }
  }

  beds = garden.planters.map(planter => planter.bed)
  expect beds.sum(bed => bed.stored() + bed.drained + bed.evaporated + bed.drunk)
    == harvest - garden.barrel
}

// The first morning of this round found the third planter's share empty, and Reuse has refilled it.
fn refilled_after_a_missed_can() -> Garden {
  var garden = set_out(:gravel_myth)
  run_until(edit garden, at(19, 12))
  garden.set_reuse(2, true)
  expect card_at(edit garden, 2, at(20, 8)).1 == 6413
  garden
}

test "a drip starts at once after a can that had nothing to pour, and a can that's kept waits" {
  set_time_limit(10m)
  var changed = refilled_after_a_missed_can(), kept = copy changed
  changed.water_by(2, :drip, none)
  expect changed.is_watering(2) and changed.resumes_at(2) is none
  expect card_at(edit changed, 2, at(21, 6)).1 == 6826
  expect final_days(edit changed)[2] == 14.9
  expect [at(22, 6), at(22, 8)].map(time => card_at(edit kept, 2, time).1) == [6413, 6863]
}

test "a can that poured the last of its share is ahead only for as long as that would last" {
  set_time_limit(10m)
  var garden = set_out(:gravel_myth)
  run_until(edit garden, at(16, 7))
  expect given_until(edit garden, at(16, 12))[2] == 1082.0
  garden.set_reuse(2, true)
  run_until(edit garden, at(17, 8))
  garden.water_by(2, :drip, none)
  expect garden.resumes_at(2) is some(time) and (time - at(18, 16, minute: 42)).abs() <= 1
}

test "a drip starts at once after a full pot has turned its water down" {
  set_time_limit(2m)
  var designs = Experiment.three_soils.arrangements().map(one => one.design)
  designs[2].water_by(:pot, none)
  var garden = Garden.new(designs)
  run_until(edit garden, at(3, 7), ration: 800)
  expect given_until(edit garden, at(3, 10), ration: 800)[2].round() == 20.0
  expect Ledger.of(garden).accounts[2].total() == 947
  garden.water_by(2, :drip, none)
  expect garden.is_watering(2) and garden.resumes_at(2) is none
  run_until(edit garden, at(3, 22), ration: 800)
  expect Ledger.of(garden).accounts[2].total() == 1347
}
