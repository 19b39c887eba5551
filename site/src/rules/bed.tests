import ./grid { Column, Row }
import ./units { milliliter, steps_per_day }

// A bed with `top` down to row `boundary`, and `bottom` from there on.
fn layered(top: Material, boundary: Int, bottom: Material) -> Bed {
  Bed.new(List.filled_by(cell_count, place => if place / columns < boundary {
    top
  } else {
    bottom
  }))
}

fn all_of(material: Material) -> Bed { layered(material, 0, material) }

fn run(edit bed: Bed, steps: Int) {
  for _ in 0..steps {
    bed.seep()
    bed.drain()
  }
}

// Pours on some of the top row's cells, a little at each step, until it has all gone in.
fn rain(edit bed: Bed, from: Column, to: Column, milliliters: Int, each_step: Size) {
  while bed.received < milliliters * milliliter {
    for column in from..=to { _ = bed.pour(column, each_step) }
    run(edit bed, 1)
  }
}

fn wetness(bed: Bed, column: Column, row: Row) -> F32 { bed.cells[place_of(column, row)].wetness() }

test "a drip wicks sideways in loam, but falls straight through gravel" {
  var loam = all_of(:loam), gravel = all_of(:gravel)
  rain(edit loam, 17, 18, 300, 100_000)
  rain(edit gravel, 17, 18, 300, 100_000)
  expect wetness(loam, 9, 2) > 0.2 and wetness(loam, 17, 25) == 0 and loam.drained == 0
  expect wetness(gravel, 9, 2) == 0 and gravel.drained > 100 * milliliter
}

test "a wet cell shares its water with each of its neighbors, wherever it is" (
  column: Column,
  row: Row,
) {
  var bed = all_of(:loam)
  _ = bed.pour(place_of(column, row), 4_500_000)
  run(edit bed, 3)
  for (across, down) in [
    (column - 1, row),
    (column + 1, row),
    (column, row - 1),
    (column, row + 1),
  ] {
    if 0 <= across < columns and 0 <= down < rows { expect wetness(bed, across, down) > 0 }
  }
}

test "water spreads evenly to the left and the right" {
  var bed = layered(:loam, 6, :sand)
  rain(edit bed, 17, 18, 400, 200_000)
  for row in 0..rows {
    for column in 0..columns {
      expect bed.cells[place_of(column, row)] == bed.cells[place_of(columns - 1 - column, row)]
    }
  }
}

test "gravel leaves the loam above it soggier than more loam would" {
  var perched = layered(:loam, 10, :gravel), deep = all_of(:loam)
  rain(edit perched, 0, 35, 1800, 250_000)
  rain(edit deep, 0, 35, 1800, 250_000)
  run(edit perched, steps_per_day)
  run(edit deep, steps_per_day)
  expect wetness(perched, 18, 9) > 0.9 and wetness(perched, 18, 3) > 0.8
  expect wetness(deep, 18, 9) < 0.55 and wetness(deep, 18, 3) < 0.55
  expect wetness(perched, 18, 12) < 0.15
}

test "at rest, suction grows by a centimeter for each centimeter of height" {
  var bed = layered(:loam, 10, :gravel)
  rain(edit bed, 0, 35, 1800, 250_000)
  run(edit bed, 2 * steps_per_day)
  climb = bed.cells[place_of(5, 0)].suction - bed.cells[place_of(5, 9)].suction
  expect (climb - 9 * cell_height).abs() <= 9 * 20
}

test "a downpour stands on clay, but sinks into sand" {
  var clay = layered(:air, 4, :clay), sand = layered(:air, 4, :sand)
  rain(edit clay, 0, 35, 900, milliliter)
  rain(edit sand, 0, 35, 900, milliliter)
  run(edit clay, 15)
  run(edit sand, 15)
  expect wetness(clay, 18, 3) > 0.5 and wetness(sand, 18, 3) < 0.05
}

type Change = pour(Place, u32) | lose(Place, u32, Loss) | refill(Place, Material) | wait

test "the books agree with a tally that's kept outside" (changes: List<Change>) {
  var bed = layered(:sand, 20, :gravel), poured = 0, taken = 0
  for change in changes {
    match change {
      :pour(place, amount) => poured += bed.pour(place, amount)
      :lose(place, amount, loss) => {
        lost = bed.lose(place, amount, loss)
        if loss != :drained { taken += lost }
      }
      :refill(place, material) => bed.refill(place, material)
      :wait => run(edit bed, 1)
    }
  }

  expect bed.stored() + bed.drained == poured - taken
  expect bed.cells.all(cell => cell.wetness() <= 1)
}
