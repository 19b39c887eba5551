// What Reuse gives back and when, and what becomes of its switch.
// What a row of the notebook says of it is in rows.tests.
import random
import ../controls { Order }
import ../rules/clock
import ../rules/design { Design, Method }
import ../rules/experiments { Experiment }
import ../rules/garden { Garden }
import ../rules/ledger { Ledger }
import ../rules/spray { Spray }
import ../rules/units { milliliter, steps_per_day }
import ../world { World }
import ./helpers/gardens {
  at, card_at, final_days, given_until, run_for, run_until, set_out, use_up_share,
}
import ./helpers/ration_model { Model }
import ./helpers/worlds { cards_of, click, lay, play_until, titles }

test "with Reuse the gravel's plant lasts longest, and the other two are as they are without it" {
  set_time_limit(10m)
  var on = set_out(:three_soils, reusing: [2]), off = set_out(:three_soils)
  expect card_at(edit on, 2, at(4, 6)) == (381, 699) and Ledger.of(on).in_barrel == 20_303
  expect card_at(edit on, 2, at(4, 8)) == (15, 339) and Ledger.of(on).in_barrel == 20_589
  expect card_at(edit off, 2, at(4, 8)) == (1212, 1536)
  expect final_days(edit on) == [18.4, 19.9, 25.3] and final_days(edit off) == [18.4, 19.9, 8.5]

  run_until(edit off, on.time)
  expect on.planters[..2] == off.planters[..2]
}

test "with Reuse on for all three, the gravel layers' seasons end with empty bowls" {
  set_time_limit(10m)
  var garden = set_out(:gravel_myth, reusing: [0, 1, 2])
  expect final_days(edit garden) == [20.2, 16.5, 14.9]
  expect Ledger.of(garden).accounts.map(account => account.drained) == [0, 0, 0]
}

test "a bowl is emptied just before the watering at seven, and not a minute sooner" {
  set_time_limit(2m)
  var garden = set_out(:three_soils, reusing: [2])
  use_up_share(edit garden, 2)
  run_until(edit garden, at(2, 7))
  in_bowl = garden.planters[2].bed.drained
  expect in_bowl > 7000 * milliliter and garden.share_left(2) == 0

  // The drip gives 312,500 nL a minute.
  garden.step(450)
  expect garden.share_left(2) == in_bowl - 312_500
}

test "a dead plant's bowl is emptied too, and that water can be poured by hand" {
  set_time_limit(2m)
  var garden = Garden.new(List.filled(3, Design.new(:hand, 10, _ => :gravel)))
  run_until(edit garden, at(7, 8), ration: 300)
  expect garden.is_over()
  use_up_share(edit garden, 0)
  garden.set_reuse(0, true)
  run_until(edit garden, at(8, 7), ration: 300)
  (in_bowl, in_barrel) = (garden.planters[0].bed.drained, garden.barrel)
  garden.step(450)
  expect in_bowl > 7000 * milliliter and garden.barrel == in_barrel + in_bowl

  garden.water(0, Spray.around(18, 4), 100 * milliliter)
  expect garden.share_left(0) == in_bowl - 100 * milliliter
}

test "water that a layer pushes out goes back too, and the can keeps to its timetable" {
  set_time_limit(2m)
  var world = World.new(:three_ways)
  for order in [Order.toggle_reuse(0), :replant] { world.obey(order) }
  play_until(edit world, at(1, 10))
  lay(edit world, 0, :gravel, 0, 10)
  for (time, drained, total) in [(at(1, 10), 86, 1518), (at(2, 8), 0, 1431)] {
    play_until(edit world, time)
    account = cards_of(world)[0].account
    expect account.drained == drained and account.total() == total
  }

  while not world.garden.is_watering(0) and world.garden.time < 5 * steps_per_day {
    play_until(edit world, world.garden.time + 1)
  }

  expect clock.describe_to_the_minute(world.garden.time) == "Day 4, 07:00"
}

test "Reuse restarts a share that had run out, and what was missed isn't made up" {
  set_time_limit(10m)
  var garden = set_out(:three_soils)
  expect card_at(edit garden, 2, at(19, 12)).1 == 8000
  garden.set_reuse(2, true)
  expect card_at(edit garden, 2, at(20, 6)) == (5843, 8000) and not garden.is_watering(2)
  expect card_at(edit garden, 2, at(20, 8)) == (0, 2175) and garden.is_watering(2)
  expect given_until(edit garden, at(20, 9))[2] == 18.75
  expect final_days(edit garden)[2] == 23.6
}

test "a share that has run out is said to resume once both its bowl and its timetable allow" {
  set_time_limit(2m)

  // After half an hour of the can, a drip's timetable has caught up by 19:00.
  (minutes_of_can, resumes) = each((30, at(2, 7)), (90, at(2, 19)))
  var garden = Garden.new(List.filled(3, Design.new(:can, 15, _ => :gravel)))
  run_for(edit garden, minutes_of_can)
  garden.water_by(0, :drip, none)
  use_up_share(edit garden, 0)
  expect garden.resumes_at(0) is none
  garden.set_reuse(0, true)
  expect garden.resumes_at(0) == resumes
  while garden.time < resumes {
    expect not garden.is_watering(0)
    garden.step(450)
  }

  garden.step(450)
  expect garden.is_watering(0)
}

test "turning Reuse off leaves what has gone back in the barrel" {
  set_time_limit(10m)
  var garden = set_out(:three_soils, reusing: [2])
  run_until(edit garden, at(4, 12))
  garden.set_reuse(2, false)
  expect card_at(edit garden, 2, at(5, 8)) == (405, 789)
  expect final_days(edit garden)[2] == 10.1
}

test "however Reuse is switched, each share is what a plain model says, minute by minute" {
  set_time_limit(2m)
  minutes_apart = each(3, 300, 1500)
  var garden = Garden.new([Method.can, :drip, :can].map(one => Design.new(one, 15, _ => :gravel)))
  var rng = random.new(minutes_apart), models = [Model {}; 3], is_on = [false, true, true]
  var left = [0, 1, 2].map(id => garden.share_left(id)), mornings = 0
  for minute in 0..4 * steps_per_day + 1 {
    for id in 0..3 {
      if rng.below(minutes_apart) == 0 { is_on[id] = not is_on[id] }
      garden.set_reuse(id, is_on[id])
      planter = garden.planters[id]
      if is_on[id] and minute % 1440 == 0 and planter.bed.drained > 0 {
        left[id] += planter.bed.drained
        mornings += 1
      }

      due = models[id].settle(planter.design.method, minute)
      if planter.plant.is_alive() { left[id] -= due }
    }

    garden.step(450)
    expect [0, 1, 2].map(id => garden.share_left(id)) == left and garden.barrel == left.sum()
  }

  expect mornings > 0
}

fn switches(world: World) -> List<Bool> { world.garden.designs().map(design => design.is_reusing) }

test "Reuse outlasts Replant and other changes, and is off in every experiment as it's set out" {
  var world = World.new(:three_soils)
  world.obey(:toggle_reuse(2))
  lay(edit world, 2, :sand, 0, 5)
  click(edit world, :pot, 2, 26)
  click(edit world, :clay, 2, 5)
  for order in [Order.water_by(2, :can), :replant] { world.obey(order) }
  expect switches(world) == [false, false, true]

  world.obey(:begin(Experiment.all[each(0..Experiment.all.size)]))
  expect switches(world) == [false, false, false]
}

test "Reuse is copied and undone with the rest of an arrangement, and leaves the soils' title" {
  var world = World.new(:three_soils)
  orders: List<(Order, List<Bool>)> = [
    (:toggle_reuse(2), [false, false, true]),
    (:copy_planter(2, 0), [true, false, true]),
    (:copy_planter(1, 2), [true, false, false]),
    (:undo, [true, false, true]),
    (:undo, [false, false, true]),
    (:undo, [false, false, false]),
    (:redo, [false, false, true]),
  ]

  for (order, expected) in orders {
    world.obey(order)
    expect switches(world) == expected
  }

  expect titles(world) == ["Clay", "Loam", "Gravel"]
}
