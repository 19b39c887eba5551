// What a step of seeping should do to a bed, said one cell at a time. Only proofs use this.
// bed.stet works along the pairs instead, and is proved to get the same cells.
import ./flow { Drop, flow }
import ./grid { Place, cell_count, columns }
import ./soil { Cell }
import ./units { cell_height }

// A step has four turns. In each, the cells pair off along one axis, starting from its first row or
// column or from its second.
pub type Axis = down | across
pub type Start = Int where 0 <= it <= 1

// The cell that this one is paired with. One that's left over at an edge is paired with itself.
pub spec fn partner(place: Place, axis: Axis, start: Start) -> Place {
  (row, column) = (place / columns, place % columns)
  match axis {
    :down if row % 2 == start => if place + columns < cell_count { place + columns } else { place }
    :down => if row > 0 { place - columns } else { place }
    :across if column % 2 == start => if column + 1 < columns { place + 1 } else { place }
    :across => if column > 0 { place - 1 } else { place }
  }
}

// Water doesn't jump over a cell, or go around the planter's edge to its other side.
pub proof fn partners_are_neighbors(place: Place, axis: Axis, start: Start) {
  spec other = partner(place, axis, start)
  spec rows_apart = (grid.row_of(other) - grid.row_of(place)).abs()
  spec columns_apart = (grid.column_of(other) - grid.column_of(place)).abs()
  claim partner(other, axis, start) == place
  claim if axis == :down { rows_apart <= 1 and columns_apart == 0 }
  claim if axis == :across { rows_apart == 0 and columns_apart <= 1 }
}

// Each pair of neighbors meets in exactly one of a step's turns.
pub proof fn neighbors_meet_once(column: grid.Column, row: grid.Row) {
  spec place = grid.place_of(column, row)
  claim if row < grid.rows - 1 { meets_once(place, grid.place_of(column, row + 1), :down) }
  claim if column < columns - 1 { meets_once(place, grid.place_of(column + 1, row), :across) }
}

spec fn meets_once(place: Place, other: Place, axis: Axis) -> Bool {
  (partner(place, axis, 0) == other) != (partner(place, axis, 1) == other)
}

// A cell gains or loses what flows between it and its partner, and nothing else.
pub spec fn cell_after(cells: [Cell], place: Place, axis: Axis, start: Start) -> Cell {
  require cells.size == cell_count

  (cell, other) = (cells[place], partner(place, axis, start))
  drop: Drop = if axis == :down { cell_height } else { 0 }
  if other > place {
    return Cell.new(cell.material, cell.water - flow(cell, cells[other], drop))
  }

  if other < place {
    return Cell.new(cell.material, cell.water + flow(cells[other], cell, drop))
  }

  cell
}

pub spec fn after_turn(cells: [Cell], axis: Axis, start: Start) -> [Cell] {
  require cells.size == cell_count
  claim result.size == cell_count

  range_list(0, cell_count).map(place => cell_after(cells, place, axis, start))
}

pub spec fn after_step(cells: [Cell]) -> [Cell] {
  require cells.size == cell_count

  halfway = after_turn(after_turn(cells, :down, 0), :across, 0)
  after_turn(after_turn(halfway, :down, 1), :across, 1)
}

// Head is height less suction. Rows are counted from the top.
spec fn head(cell: Cell, place: Place) -> Int { -grid.row_of(place) * cell_height - cell.suction }

spec fn has_heads_between(cells: [Cell], low: Int, high: Int) -> Bool {
  require cells.size == cell_count

  every place in 0..cell_count { low <= head(cells[place], place) <= high }
}

// Seeping can't pump: no cell ends with more head than the highest had, or less than the lowest.
pub proof fn seeping_only_levels(cells: [Cell], low: Int, high: Int) {
  require cells.size == cell_count, has_heads_between(cells, low, high)
  claim has_heads_between(after_step(cells), low, high)

  // Each of the four turns keeps the heads between the bounds for the next one.
  spec first = after_turn(cells, :down, 0)
  spec second = after_turn(first, :across, 0)
  a_turn_only_levels(cells, :down, 0, low, high)
  a_turn_only_levels(first, :across, 0, low, high)
  a_turn_only_levels(second, :down, 1, low, high)
  a_turn_only_levels(after_turn(second, :down, 1), :across, 1, low, high)
}

proof fn a_turn_only_levels(cells: [Cell], axis: Axis, start: Start, low: Int, high: Int) {
  require cells.size == cell_count, has_heads_between(cells, low, high)
  claim has_heads_between(after_turn(cells, axis, start), low, high)

  prove every place in 0..cell_count {
    low <= head(cell_after(cells, place, axis, start), place) <= high
  } by {
    a_cell_nears_its_partner(cells, place, axis, start)
  }
}

proof fn a_cell_nears_its_partner(cells: [Cell], place: Place, axis: Axis, start: Start) {
  require cells.size == cell_count

  spec other = partner(place, axis, start)
  spec (cell, after) = (cells[place], cell_after(cells, place, axis, start))
  spec (own, others) = (head(cell, place), head(cells[other], other))
  claim min(own, others) <= head(after, place) <= max(own, others)

  spec drop: Drop = if axis == :down { cell_height } else { 0 }
  if other > place { a_pair_levels(cell, cells[other], drop) }
  if other < place { a_pair_levels(cells[other], cell, drop) }
}

proof fn a_pair_levels(first: Cell, second: Cell, drop: Drop) {
  spec moved = flow(first, second, drop)
  spec (a, b) = (drop - first.suction, -second.suction)
  claim min(a, b) <= drop - first.material.suction_at(first.water - moved) <= max(a, b)
  claim min(a, b) <= -second.material.suction_at(second.water + moved) <= max(a, b)

  spec (left, got) = (first.water - moved, second.water + moved)
  soil.wetter_never_pulls_harder(first.material, min(first.water, left), max(first.water, left))
  soil.wetter_never_pulls_harder(second.material, min(second.water, got), max(second.water, got))
}
