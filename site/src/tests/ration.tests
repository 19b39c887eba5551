// How the ration is shared out, and how it's settled up when a planter's method changes.
import random
import ../controls { Order }
import ../rules/design { Design, Method }
import ../rules/experiments { Experiment }
import ../rules/garden { Garden, PlanterId }
import ../rules/ledger { Ledger }
import ../rules/spray { Spray }
import ../rules/units { milliliter, steps_per_day, steps_per_hour }
import ../rules/watering { Ration }
import ../world { World }
import ./helpers/gardens {
  at, card_at, final_days, given_until, loam, received, run_for, run_until, set_out,
}
import ./helpers/ration_model { Model }
import ./helpers/worlds { cards_of, play_until, rows_of }

test "a can and a drip take the same from the barrel, and an unwatered planter takes nothing" {
  set_time_limit(2m)
  var garden = Garden.new([loam(:can), loam(:drip), loam(:hand)])

  // A root ball has 56 cells.
  expect received(garden) == [168, 168, 168].map(n => n * milliliter)
  run_for(edit garden, 3 * steps_per_day, ration: 300)
  expect received(garden) == [1068, 1068, 168].map(n => n * milliliter)
  expect garden.barrel == 21_696 * milliliter
}

test "a can and a drip that change places at ten o'clock still get three days' ration each" {
  set_time_limit(2m)
  var garden = Garden.new([loam(:can), loam(:drip), loam(:hand)])
  run_for(edit garden, 3 * steps_per_hour)
  garden.water_by(0, :drip, 10)
  garden.water_by(1, :can, 10)
  run_for(edit garden, 69 * steps_per_hour)
  expect received(garden) == [168 + 1350, 168 + 1350, 168].map(n => n * milliliter)
}

test "a can that follows a drip makes up the round at once, at its usual pace" {
  set_time_limit(2m)
  var garden = set_out(:three_ways)
  expect given_until(edit garden, at(1, 10))[1] == 56.25
  garden.water_by(1, :can, none)
  expect given_until(edit garden, at(1, 12, minute: 52))[1] == 1290.0
  expect given_until(edit garden, at(1, 12, minute: 53))[1] == 3.75
  expect given_until(edit garden, at(4, 7))[1] == 0.0
  expect given_until(edit garden, at(4, 10))[1] == 1350.0
}

test "a drip that follows a can waits until its timetable has caught up" {
  set_time_limit(2m)
  (hour, had, day) = each((10, 1350.0, 4), (8, 450.0, 2))
  var garden = set_out(:three_ways)
  expect given_until(edit garden, at(1, hour))[0] == had
  garden.water_by(0, :drip, none)
  while garden.time < at(day, 7) {
    expect [0, 1, 2].map(id => garden.resumes_at(id)) == [some(at(day, 7)), none, none]
    expect given_until(edit garden, garden.time + 1)[0] == 0.0
  }

  expect garden.is_watering(0) and garden.resumes_at(0) is none
  expect given_until(edit garden, at(4, 7))[0] == 1350.0 - had
}

// Runs until `time`, and returns the milliliters that a planter was due. A pot may turn some down.
fn due_until(edit garden: Garden, id: PlanterId, time: Int, ration: Ration = 450) -> F64 {
  var due = 0
  while garden.time < time {
    due += garden.planters[id].due(ration, garden.time)
    garden.step(ration)
  }

  F64(due) / milliliter
}

test "a pot that follows half a can is due the other half, on its own mornings" {
  set_time_limit(2m)
  var garden = set_out(:three_ways)
  expect given_until(edit garden, at(1, 8, minute: 30))[0] == 675.0
  garden.water_by(0, :pot, none)
  expect garden.resumes_at(0) == at(2, 8)
  times = [at(2, 8), at(2, 9), at(3, 7), at(3, 9), at(4, 7)]
  expect times.map(time => due_until(edit garden, 0, time)) == [0.0, 225.0, 0.0, 450.0, 0.0]
}

test "by hand, the ration lapses at a drip's pace once its advance has run out" {
  set_time_limit(2m)
  (hour, had, made_up) = each((7, 0.0, 900.0), (10, 1350.0, 0.0))
  var garden = set_out(:three_ways)
  expect given_until(edit garden, at(1, hour))[0] == had
  garden.water_by(0, :hand, none)
  expect given_until(edit garden, at(2, 7))[0] == 0.0

  // What she pours herself doesn't count.
  garden.water(0, Spray.around(18, 4), 100 * milliliter)
  garden.water_by(0, :can, none)
  expect given_until(edit garden, at(2, 9))[0] == made_up
  expect given_until(edit garden, at(4, 7))[0] == 0.0 and garden.is_watering(0)
}

test "a copy that's undone leaves the can with nothing more until its next round" {
  set_time_limit(2m)
  var world = World.new(:three_ways)
  play_until(edit world, at(1, 10))
  had = world.garden.planters[0].bed.received
  for order in [Order.copy_planter(1, 0), :undo] { world.obey(order) }
  play_until(edit world, at(4, 7))
  expect world.garden.planters[0].bed.received == had and world.garden.is_watering(0)
}

test "the slider alters only water that's still to come" {
  set_time_limit(2m)
  var garden = set_out(:three_ways)
  run_until(edit garden, at(1, 10))
  expect due_until(edit garden, 2, at(4, 7), ration: 200) == 400.0
  given = List.filled_by(3, id => received(garden)[id] - received(set_out(:three_ways))[id])
  expect given == [1_350_000_000, 631_250_000, 850_000_000]
}

test "nothing is made up or held back for the slider when the method changes too" {
  set_time_limit(2m)
  ration = each(240, 720)
  var garden = set_out(:three_ways)
  run_until(edit garden, at(1, 8))
  garden.water_by(0, :drip, none)
  garden.water_by(1, :can, none)

  // They've had one day's ration and one hour's, and the rest of the round is at the new rate.
  expect given_until(edit garden, at(4, 7), ration)[..2] == [F64(ration * 2), F64(ration * 71 / 24)]
}

test "a drip waits for as many days' ration as its can poured, whatever their size" {
  set_time_limit(2m)
  var world = World.new(:three_ways)
  play_until(edit world, at(1, 8))
  play_until(edit world, at(1, 9), ration: 200)
  world.obey(:water_by(0, :drip))
  card = cards_of(world)[0]
  expect card.account.total() == 818 and card.resumes_at == at(3, 7)
  play_until(edit world, at(4, 7), ration: 200)
  expect cards_of(world)[0].account.total() == 1018
}

test "a can gives the rest of the round, and doesn't make up what a full pot turned down earlier" {
  set_time_limit(2m)
  var garden = Garden.new(List.filled(3, Design.new(:pot, 10, _ => :clay)))

  // The pot takes all of the first morning's water, and only some of the next two.
  (day, rest_of_round) = each((2, 1600.0), (3, 800.0))
  run_until(edit garden, at(day, 7), ration: 800)
  had_today = given_until(edit garden, at(day, 9), ration: 800)[0]
  expect had_today < 600.0
  garden.water_by(0, :can, 10)

  // It's settled up to a whole minute of the drip, which is 0.56 mL.
  short_by = rest_of_round - had_today - due_until(edit garden, 0, at(4, 7), ration: 800)
  expect 0.0 <= short_by < 0.56
}

test "a drip starts at once after a full pot has turned its water down" {
  set_time_limit(2m)
  var designs = Experiment.three_soils.arrangements().map(one => one.design)
  designs[2].water_by(:pot, none)
  var garden = Garden.new(designs)
  run_until(edit garden, at(3, 7), ration: 800)
  expect given_until(edit garden, at(3, 10), ration: 800)[2].round() == 20.0
  expect Ledger.of(garden).accounts[2].total() == 947
  garden.water_by(2, :drip, none)
  expect garden.is_watering(2) and garden.resumes_at(2) is none
  run_until(edit garden, at(3, 22), ration: 800)
  expect Ledger.of(garden).accounts[2].total() == 1347
}

// The first morning of this round found the third planter's share empty, and Reuse has refilled it.
fn refilled_after_a_missed_can() -> Garden {
  var garden = set_out(:gravel_myth)
  run_until(edit garden, at(19, 12))
  garden.set_reuse(2, true)
  expect card_at(edit garden, 2, at(20, 8)).1 == 6413
  garden
}

test "a drip starts at once after a can that had nothing to pour, and a can that's kept waits" {
  set_time_limit(10m)
  var changed = refilled_after_a_missed_can(), kept = copy changed
  changed.water_by(2, :drip, none)
  expect changed.is_watering(2) and changed.resumes_at(2) is none
  expect card_at(edit changed, 2, at(21, 6)).1 == 6826
  expect final_days(edit changed)[2] == 14.9
  expect [at(22, 6), at(22, 8)].map(time => card_at(edit kept, 2, time).1) == [6413, 6863]
}

test "a change of method that's undone at once has a can pour the rest of a round that it missed" {
  set_time_limit(10m)
  var world = World.new(:gravel_myth)
  play_until(edit world, at(19, 12))
  world.obey(:toggle_reuse(2))
  play_until(edit world, at(20, 8))
  for order in [Order.water_by(2, :drip), :undo] { world.obey(order) }
  for (time, total) in [(at(20, 8), 6413), (at(20, 10), 7295), (at(22, 6), 7295)] {
    play_until(edit world, time)
    expect cards_of(world)[2].account.total() == total
  }

  row = rows_of(world)[2]
  expect row.watering == "Can, Reuse" and row.is_changed
}

test "a can that poured the last of its share is ahead only for as long as that would last" {
  set_time_limit(10m)
  var garden = set_out(:gravel_myth)
  run_until(edit garden, at(16, 7))
  expect given_until(edit garden, at(16, 12))[2] == 1082.0
  garden.set_reuse(2, true)
  run_until(edit garden, at(17, 8))
  garden.water_by(2, :drip, none)
  expect garden.resumes_at(2) is some(time) and (time - at(18, 16, minute: 42)).abs() <= 1
}

test "watering isn't said to resume by hand, after the last of a share, or for a dead plant" {
  set_time_limit(2m)
  var garden = Garden.new(List.filled(3, Design.new(:can, 15, _ => :gravel)))
  run_for(edit garden, 3 * steps_per_hour, ration: 300)
  for id, method in [Method.hand, :drip, :drip] { garden.water_by(id, method, none) }
  expect [0, 1, 2].map(id => garden.resumes_at(id)) == [none, some(at(4, 7)), some(at(4, 7))]

  while garden.share_left(1) > 0 {
    garden.water(1, Spray.around(18, 12), 30 * milliliter)
    garden.step(300)
  }

  expect garden.resumes_at(1) is none and garden.resumes_at(2) == at(4, 7)

  // The third is left dry, and then given a can and a drip in turn on the first morning of a round.
  garden.water_by(2, :hand, none)
  run_until(edit garden, at(7, 7), ration: 300)
  garden.water_by(2, :can, none)
  run_for(edit garden, steps_per_hour, ration: 300)
  garden.water_by(2, :drip, none)
  expect not garden.planters[2].plant.is_alive() and garden.resumes_at(2) is none
}

test "however the methods change, each minute's water is what a plain model says" {
  set_time_limit(2m)
  minutes_apart = each(3, 40, 300, 1500)
  var garden = Garden.new([loam(:can), loam(:drip), loam(:pot)])
  var rng = random.new(minutes_apart), models = [Model {}; 3]
  for minute in 0..7 * steps_per_day {
    var expected = received(garden)
    for id in 0..3 {
      if rng.below(minutes_apart) == 0 {
        method = Method.all[rng.below(4)]
        models[id].change(garden.planters[id].design.method, method)
        garden.water_by(id, method, 10)
      }

      due = models[id].settle(garden.planters[id].design.method, minute)
      given = if garden.planters[id].wants_water() { due } else { 0 }
      models[id].receive(given, minute)
      expected[id] += given
      expect garden.is_watering(id) == (due > 0 and garden.planters[id].wants_water())
    }

    garden.step(450)
    expect received(garden) == expected
  }
}

test "whatever keeps its water from a planter, it's ahead only by what it really got" {
  set_time_limit(4m)
  minutes_apart = each(7, 60, 250, 900)

  var garden = Garden.new([
    Design.new(:can, 10, _ => :clay),
    Design.new(:pot, 10, _ => :clay),
    Design.of(Design.new(:can, 10, _ => :gravel).soils, :can, 10, 10, true),
  ])

  var rng = random.new(minutes_apart), models = [Model { drip: 500_000 }; 3]
  var in_round = [0, 0, 0], shortfalls = [0, 0, 0]
  for minute in 0..6 * steps_per_day {
    // Pouring by hand keeps the first brimming, fills the second's pot and uses up the third's
    // share.
    garden.water(0, Spray.around(18, 18), 10 * milliliter)
    if garden.planters[1].design.method == :pot {
      garden.water(1, Spray.around(10, 1), 20 * milliliter)
    }

    garden.water(2, Spray.around(18, 12), 30 * milliliter)
    if minute % 4320 == 0 { in_round = [0, 0, 0] }

    // A copy or an Undo changes the method by arranging the planter.
    for id in 0..3 {
      if rng.below(minutes_apart) > 0 { continue }
      var design = copy garden.planters[id].design
      method = Method.all[rng.below(4)]
      models[id].change(design.method, method)
      design.water_by(method, none)
      if rng.below(2) == 0 { garden.arrange(id, design) } else { garden.water_by(id, method, none) }
    }

    before =
      garden.planters.map(one => (one.due(720, garden.time), one.bed.received, one.bed.drained))
    garden.step(720)
    for id, (due, had, in_bowl) in before {
      planter = garden.planters[id]
      reused = if id == 2 and minute % 1440 == 0 { in_bowl } else { 0 }
      given = planter.bed.received - had + reused
      expect due == models[id].settle(planter.design.method, minute)
      models[id].receive(given, minute)
      in_round[id] += given
      expect in_round[id] <= 3 * 720 * milliliter
      if given < due and planter.plant.is_alive() { shortfalls[id] += 1 }
    }
  }

  expect shortfalls.all(count => count > 0)
}
