import ./grid { cell_count }
import ./soil { Material }

fn bed_at(material: Material, percent: Int) -> Bed {
  var bed = Bed.new(List.filled(cell_count, material))
  for place in 0..cell_count { _ = bed.pour(place, material.pore_space() / 100 * percent) }
  bed
}

// The bed doesn't drain, but water seeps in to replace what the roots have drunk.
fn live(edit plant: Plant, edit bed: Bed, days: Int) {
  for time in 0..days * steps_per_day by steps_per_turn {
    plant.take_turn(edit bed, time)
    bed.seep()
  }
}

test "a seedling in moist loam drinks what it needs, and grows" {
  var plant = Plant.new(), bed = bed_at(:loam, 65)
  live(edit plant, edit bed, 1)
  expect 75 * milliliter < bed.drunk < 85 * milliliter
  expect plant.condition() == :thriving and plant.healthy_steps() == steps_per_day
  expect plant.growth.is_near(1, 0.01) and plant.roots.segments.size > Roots.new().segments.size
}

test "clay holds back water that sand would give up" {
  var in_clay = Plant.new(), clay = bed_at(:clay, 30)
  var in_sand = Plant.new(), sand = bed_at(:sand, 30)
  live(edit in_clay, edit clay, 1)
  live(edit in_sand, edit sand, 1)
  expect in_clay.condition() == :thirsty and clay.drunk == 0
  expect sand.drunk > 40 * milliliter
}

test "a plant drowns in soil that's full" {
  var plant = Plant.new(), bed = bed_at(:clay, 100)
  live(edit plant, edit bed, 1)
  expect plant.condition() == :drowning and plant.health < 0.9
}

test "a thirsty plant recovers when it's watered" {
  var plant = Plant.new(), dry = bed_at(:loam, 0), moist = bed_at(:loam, 65)
  live(edit plant, edit dry, 2)
  expect plant.condition() == :thirsty
  live(edit plant, edit moist, 1)
  expect plant.condition() == :recovering
  live(edit plant, edit moist, 3)
  expect plant.diary.map(spell => spell.condition) == [:thriving, :thirsty, :recovering, :thriving]
  expect plant.diary.sum(spell => spell.steps) == 6 * steps_per_day
}

test "a dead plant stays dead, and drinks nothing" {
  var plant = Plant.new(), dry = bed_at(:loam, 0), moist = bed_at(:loam, 65)
  live(edit plant, edit dry, 5)
  live(edit plant, edit moist, 2)
  expect plant.condition() == :dead and moist.drunk == 0
}
