// These check that each experiment shows what its question says it will.
import ../tests/helpers/gardens { run_for, set_out }
import ./garden { Garden }
import ./grid { Column, Row }
import ./units { milliliter, steps_per_day, steps_per_hour }
import ./watering { usual_ration }

fn wetness(garden: Garden, id: Int, column: Column, row: Row) -> F32 {
  garden.planters[id].bed.cells[grid.place_of(column, row)].wetness()
}

test "a layer of gravel drowns the roots that plain loam keeps aired" {
  set_time_limit(2m)
  var garden = set_out(:gravel_myth)
  run_for(edit garden, 3 * steps_per_day + 12 * steps_per_hour)
  expect garden.planters[0].plant.condition() == :thriving
  expect garden.planters[2].plant.condition() == :drowning
  expect wetness(garden, 0, 18, 11) < 0.65 and wetness(garden, 2, 18, 11) > 0.9
}

test "a pot loses the least to the air" {
  set_time_limit(2m)
  var garden = set_out(:three_ways)
  run_for(edit garden, 3 * steps_per_day)
  lost = garden.planters.map(planter => planter.bed.evaporated)
  expect lost[2] * 3 < min(lost[0], lost[1])
}

test "a drip stays shallow in clay, sinks in loam and runs out of gravel" {
  set_time_limit(2m)
  var garden = set_out(:three_soils)
  run_for(edit garden, 2 * steps_per_day)
  expect wetness(garden, 0, 13, 19) == 0 and wetness(garden, 1, 13, 19) > 0.1
  expect garden.planters.map(planter => planter.bed.drained > 500 * milliliter)
    == [false, false, true]
}

test "the roof keeps the loam below it dry, the bowl holds water, and the wick leads it to the plant" {
  set_time_limit(2m)
  var garden = set_out(:detours)
  run_for(edit garden, 4 * steps_per_day)
  expect wetness(garden, 0, 7, 8) > 0.7 and wetness(garden, 0, 7, 16) == 0
  expect wetness(garden, 0, 32, 20) > 0.2
  expect wetness(garden, 1, 18, 22) > 0.6 and garden.planters[1].bed.drained == 0
  expect wetness(garden, 2, 27, 8) > 0.2
}

test "over a whole season, the mulched pot wins and the gravel layer comes last" {
  set_time_limit(10m)
  var garden = set_out(:three_gardeners)
  while not garden.is_over() and garden.time < 40 * steps_per_day { garden.step(usual_ration) }
  healthy = garden.planters.map(planter => planter.plant.healthy_steps())
  expect garden.is_over() and garden.barrel == 0
  expect healthy[0] + 2 * steps_per_day < healthy[1] and healthy[1] + 2 * steps_per_day < healthy[2]

  // No method was changed, so settling up the ration mustn't move a nanoliter.
  expect healthy == [19_690, 27_660, 37_550]
  expect garden.planters.map(planter => planter.bed.drunk)
    == [4_151_932_820, 5_299_022_522, 7_257_697_799]
}
