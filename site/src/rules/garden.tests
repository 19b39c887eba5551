import ../tests/helpers/gardens { loam, received, run_for }
import ./grid { Column, Place }
import ./units { milliliter, steps_per_day, steps_per_hour }

test "planters that are arranged alike turn out alike" {
  set_time_limit(2m)
  var garden = Garden.new([loam(:drip), loam(:can), loam(:drip)])
  run_for(edit garden, steps_per_day, ration: 300)
  expect garden.planters[0] == garden.planters[2] and garden.planters[0] != garden.planters[1]
}

test "a planter that has had its share gets no more, and leaves the others theirs" {
  var garden = Garden.new([Design.new(:drip, 10, _ => :gravel), loam(:hand), loam(:hand)])
  for _ in 0..12 * steps_per_hour {
    garden.water(0, Spray.around(18, 12), 30 * milliliter)
    garden.step(300)
  }

  expect garden.share_left(0) == 0 and not garden.is_watering(0)
  expect garden.barrel == 2 * (share - 168 * milliliter)
}

test "the timetable stops watering a plant when it dies, but the gardener can still pour" {
  set_time_limit(2m)

  // All three are left dry until they die, and are then given one method each.
  var garden = Garden.new(List.filled(3, loam(:hand)))
  while not garden.is_over() and garden.time < 10 * steps_per_day { garden.step(300) }
  expect garden.is_over()
  for id, method in [Method.can, :drip, :pot] { garden.water_by(id, method, 10) }

  plants = garden.planters.map(planter => planter.plant)
  for _ in 0..3 * steps_per_day {
    expect [0, 1, 2].all(id => not garden.is_watering(id))
    garden.step(800)
  }

  expect received(garden) == [168, 168, 168].map(n => n * milliliter)
  garden.water(1, Spray.around(18, 4), 500 * milliliter)
  run_for(edit garden, steps_per_day, ration: 300)
  expect received(garden) == [168, 668, 168].map(n => n * milliliter)
  expect garden.planters.map(planter => planter.plant) == plants
}

test "a plant that drowns is watered until then, and its neighbor's water keeps coming" {
  set_time_limit(2m)
  soggy = Design.new(:drip, 18, point => if point.y < 6 { :loam } else { :gravel })
  var garden = Garden.new([soggy, loam(:drip), loam(:hand)])

  // This ration is half a milliliter a minute.
  while garden.planters[0].plant.is_alive() and garden.time < 10 * steps_per_day {
    garden.step(720)
  }

  by_then = 168 * milliliter + (garden.time - clock.morning) * milliliter / 2
  expect received(garden)[..2] == [by_then, by_then] and garden.share_left(0) > 0
  expect not garden.is_over()
  run_for(edit garden, steps_per_day, ration: 720)
  expect received(garden)[..2] == [by_then, by_then + 720 * milliliter]
}

test "healthy time is counted once it has passed, and never sooner" {
  var garden = Garden.new([loam(:can), loam(:drip), loam(:hand)])
  for minutes in 1..=25 {
    garden.step(300)
    expect garden.planters.all(planter => planter.plant.healthy_steps() == minutes / 10 * 10)
  }
}

type Chore =
  | pour(Column, u32)
  | paint(Place, Material)
  | water_by(Method, Column)
  | set_reuse(Bool)
  | wait

test "whatever the gardener does, the books add up to what left the barrel" (
  chores: List<(PlanterId, Chore)>,
) {
  var garden = Garden.new([loam(:can), loam(:drip), loam(:pot)])
  for (id, chore) in chores {
    match chore {
      :pour(x, amount) => garden.water(id, Spray.around(x, 4), amount)
      :paint(place, material) => garden.paint(id, grid.center_of(place), 3, material)
      :water_by(method, x) => garden.water_by(id, method, x)
      :set_reuse(is_on) => garden.set_reuse(id, is_on)
      :wait => run_for(edit garden, 5, ration: 300)
    }
  }

  beds = garden.planters.map(planter => planter.bed)
  expect beds.sum(bed => bed.stored() + bed.drained + bed.evaporated + bed.drunk)
    == harvest - garden.barrel
}
