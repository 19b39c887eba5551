import ../tests/helpers/gardens { loam }
import ./design { Design }
import ./garden { Garden, PlanterId }
import ./spray { Spray }
import ./surface
import ./units { milliliter, steps_per_day }

fn water_in_pot(garden: Garden, id: PlanterId) -> Int {
  garden.planters[id].bed.cells.filter(cell => cell.material == :air).sum(cell => Int(cell.water))
}

// How far down the water is in a planter's pot.
fn pot_level(garden: Garden, id: PlanterId) -> F32 {
  surface.depth_of_surface(garden.planters[id].bed, 10)
}

test "a clay pot gives more to dry soil than to wet, and is never overfilled" {
  set_time_limit(2m)

  // Gravel keeps the second planter's soil wet once it has been soaked, which is done gently enough
  // that no puddle runs into the pot.
  design = Design.new(:pot, 10, point => if point.y < 16 { :loam } else { :gravel })
  var garden = Garden.new([design, design, loam(:hand)])
  for _ in 0..2 * steps_per_day {
    if garden.time < steps_per_day { garden.water(1, Spray.around(28, 6), 2 * milliliter) }
    garden.step(800)
    expect pot_level(garden, 0) > rim_y and pot_level(garden, 1) > rim_y
  }

  // Both pots were full a day ago.
  expect water_in_pot(garden, 1) > water_in_pot(garden, 0) + 60 * milliliter
}

test "a shallow puddle beside a pot doesn't climb over its rim" {
  var garden = Garden.new(List.filled(3, Design.new(:pot, 10, _ => :clay)))

  // One of these eight columns is the rim, which stands two centimeters above the other seven.
  garden.water(0, Spray.around(15, 4), 80 * milliliter)
  in_neck = [9, 10].sum(column => surface.puddle(garden.planters[0].bed, column))
  expect in_neck <= 10 * milliliter
}
