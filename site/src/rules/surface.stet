// What happens at the top of a bed: water lands, runs across puddles and evaporates.
import ./bed { Bed, has_only_gained, has_only_lost }
import ./grid { Column, columns, place_of, rows }
import ./units { cell_volume, milliliter }

// Water that's shallower than two millimeters clings where it lands.
const shallowest_puddle = cell_volume / 5

// The first row that isn't air, or `rows` if the column has been dug out to the floor.
pub fn ground_row(bed: Bed, column: Column) -> Int {
  claim 0 <= result <= rows
  claim every row in 0..result { bed.cells[place_of(column, row)].material == :air }
  claim result == rows or bed.cells[place_of(column, result)].material != :air

  for row in 0..rows {
    if bed.cells[place_of(column, row)].material != :air { return row }
  }

  rows
}

// The water that stands on the ground in this column.
pub fn puddle(bed: Bed, column: Column) -> Int {
  var water = 0
  for row in 0..ground_row(bed, column) { water += bed.cells[place_of(column, row)].water }
  water
}

// How far below the rim a falling drop would stop, in centimeters.
pub fn depth_of_surface(bed: Bed, column: Column) -> F32 {
  F32(ground_row(bed, column)) - F32(puddle(bed, column)) / F32(cell_volume)
}

// The water in one column stands at least as high as the ground in the other.
spec fn is_above_ground_of(bed: Bed, wet: Column, other: Column) -> Bool {
  (rows - ground_row(bed, wet)) * cell_volume + puddle(bed, wet)
    >= (rows - ground_row(bed, other)) * cell_volume
}

// Water that lands in a puddle runs on to the lowest part of it, which may be just past its edge.
fn run_off(bed: Bed, start: Column) -> Column {
  // It never ends up higher than it landed, or climbs over ground that stands out of the water.
  claim result == start or depth_of_surface(bed, result) > depth_of_surface(bed, start)
  claim every column in result..start { is_above_ground_of(bed, column + 1, column) }
  claim every column in start..result { is_above_ground_of(bed, column, column + 1) }

  var left = start, right = start
  while left > 0 and spills(bed, left, left - 1) { left -= 1 }
  while right < columns - 1 and spills(bed, right, right + 1) { right += 1 }

  var lowest = start
  for column in left..=right {
    if depth_of_surface(bed, column) > depth_of_surface(bed, lowest) { lowest = column }
  }

  lowest
}

// A puddle ends where it gets too shallow to run, or meets a bank that's higher than it is.
fn spills(bed: Bed, from: Column, to: Column) -> Bool {
  bank = (ground_row(bed, from) - ground_row(bed, to)) * cell_volume
  puddle(bed, from) > max(shallowest_puddle, bank)
}

// Some column is full of water from its ground to the rim.
pub spec fn is_brimming(bed: Bed) -> Bool {
  any column in 0..columns { is_full_above_ground(bed, column) }
}

spec fn is_full_above_ground(bed: Bed, column: Column) -> Bool {
  every row in 0..ground_row(bed, column) { bed.cells[place_of(column, row)].room() == 0 }
}

// Lets water fall on a column, and returns how much went in. That's all of it unless the planter
// is brimming there.
pub fn sprinkle(edit bed: Bed, column: Column, amount: Size) -> Size {
  claim result <= amount and bed.received == old bed.received + result
  claim result == amount or is_brimming(bed)
  claim has_only_gained(bed, old bed)

  var left = amount
  while left > 0 {
    poured = drop_on(edit bed, run_off(bed, column), min(left, milliliter))
    if poured == 0 { break }
    left -= poured
  }

  amount - left
}

// Pours into the lowest cell above the ground that has any room.
fn drop_on(edit bed: Bed, column: Column, amount: Size) -> Size {
  claim result <= amount and bed.received == old bed.received + result
  claim if result == 0 and amount > 0 { is_full_above_ground(bed, column) }
  claim has_only_gained(bed, old bed)

  for row in reverse 0..ground_row(bed, column) {
    place = place_of(column, row)
    if bed.cells[place].room() > 0 { return bed.pour(place, amount) }
  }

  0
}

// The air takes up to `demand` from a column. A puddle gives all of that, and soil gives less as
// its top centimeter dries, which is why a coarse mulch saves water. A pot loses nothing by its
// neck.
pub fn evaporate(edit bed: Bed, column: Column, demand: Size) {
  claim has_only_lost(bed, old bed, :evaporated)
  claim 0 <= bed.evaporated - old bed.evaporated <= demand

  // The air reaches only this column, and nothing below its top centimeter of ground.
  spec top_place = ground_row(old bed, column) * columns + column
  claim every place in 0..grid.cell_count {
    (place % columns == column and place <= top_place) or bed.cells[place] == (old bed).cells[place]
  }

  ground = ground_row(bed, column)
  if ground == rows { return }
  top = bed.cells[place_of(column, ground)]
  if not top.material.is_soil() { return }
  share = min(top.wetness() * 2.5, 1)

  var left = demand
  for row in 0..ground { left -= bed.lose(place_of(column, row), left, :evaporated) }
  bed.lose(place_of(column, ground), (F32(left) * share).to_int_clamped(0, left), :evaporated)
}
