import ./grid { cell_count }
import ./soil { Material }

// Four rows of air, two of `top`, and then `rest`.
fn bed_of(top: Material, rest: Material) -> Bed {
  Bed.new(List.filled_by(cell_count, place => match place / columns {
    0..=3 => :air
    4..=5 => top
    else => rest
  }))
}

test "a drop lands on the ground below it" {
  var bed = bed_of(:loam, :loam)
  expect sprinkle(edit bed, 7, milliliter) == milliliter
  expect bed.cells[place_of(7, 3)].water == milliliter
  expect depth_of_surface(bed, 7) == 3.9 and depth_of_surface(bed, 8) == 4
}

test "a stream on clay spreads into a level puddle" {
  var bed = bed_of(:clay, :clay)
  for _ in 0..100 {
    _ = sprinkle(edit bed, 3, 10 * milliliter)
    bed.seep()
  }

  expect puddle(bed, 35) > 5 * milliliter
  expect (depth_of_surface(bed, 3) - depth_of_surface(bed, 35)).abs() < 1
}

test "a brimming planter takes no more" {
  var bed = bed_of(:clay, :clay)
  for column in 0..columns {
    for row in 0..4 { _ = bed.pour(place_of(column, row), cell_volume) }
  }

  expect sprinkle(edit bed, 18, milliliter) == 0
}

test "a puddle evaporates before the soil under it, and dry soil gives up little" {
  var bed = bed_of(:loam, :loam)
  _ = bed.pour(place_of(0, 3), 300)
  _ = bed.pour(place_of(0, 4), 4_500_000)
  evaporate(edit bed, 0, 1000)
  expect puddle(bed, 0) == 0 and bed.evaporated == 1000

  _ = bed.pour(place_of(1, 4), 450_000)
  evaporate(edit bed, 1, 1000)
  expect bed.evaporated == 1250
}

test "a gravel mulch keeps the loam under it from drying" {
  expect evaporated_in_a_day(bed_of(:gravel, :loam)) * 5 < evaporated_in_a_day(bed_of(:loam, :loam))
}

fn evaporated_in_a_day(take bed: Bed) -> Int {
  for column in 0..columns { _ = sprinkle(edit bed, column, 30 * milliliter) }
  for _ in 0..1440 {
    bed.seep()
    for column in 0..columns { evaporate(edit bed, column, 4000) }
  }

  bed.evaporated
}
