import ../rules/bed { Bed }
import ../rules/grid { cell_count }
import ../rules/plant { steps_per_turn }
import ../rules/soil { Material }
import ../rules/units { steps_per_day }

// The loam is made afresh each day, as wet as this.
fn live(edit plant: Plant, days: Int, percent: Int) {
  for _ in 0..days {
    var bed = Bed.new(List.filled(cell_count, Material.loam))
    for place in 0..cell_count {
      _ = bed.pour(place, Material.loam.pore_space() / 100 * percent)
    }

    for time in 0..steps_per_day by steps_per_turn { plant.take_turn(edit bed, time) }
  }
}

fn parts(plant: Plant, kind: shapes.Kind) -> List<Shape> {
  shoot(plant, Vec2.zero(), 0).filter(shape => shape.kind == kind)
}

fn mean_y(list: [Shape]) -> F32 { list.sum(shape => shape.to.y) / F32(list.size) }

test "a well plant flowers, and then ripens its fruit" {
  var plant = Plant.new()
  expect parts(plant, :flower).is_empty()
  live(edit plant, 6, 65)
  expect parts(plant, :flower).size > 0 and parts(plant, :fruit).is_empty()
  live(edit plant, 10, 65)
  expect parts(plant, :fruit).any(fruit => fruit.color.r > fruit.color.g * 10)
  expect parts(plant, :fruit).any(fruit => fruit.color.g > fruit.color.r)
}

test "a thirsty plant droops while it's still green, and a dead one is brown" {
  var plant = Plant.new()
  live(edit plant, 6, 65)
  well = mean_y(parts(plant, :leaf))
  live(edit plant, 1, 0)
  expect mean_y(parts(plant, :leaf)) > well + 5
  expect parts(plant, :leaf).all(leaf => leaf.color.g > leaf.color.r)
  live(edit plant, 4, 0)
  expect parts(plant, :leaf).all(leaf => leaf.color.r > leaf.color.g)
}
