// The soil and water in one planter, and the books that account for that water. Other modules can
// only change a Bed through these methods, so its claims hold whatever they do.
import ./flow { Drop, flow }
import ./grid { Place, cell_count, columns, place_of, rows }
import ./soil { Cell, Material }
import ./turns { Start }
import ./units { cell_height, millimeter }

// The three ways in which water leaves a planter.
pub type Loss = drained | evaporated | drunk

// `drained` is what stands in the bowl below. Water that has gone back from there to the barrel
// counts as neither drained nor received.
pub type Bed {
  pub readonly cells: List<Cell>,
  pub readonly received: Int = 0,
  pub readonly drained: Int = 0,
  pub readonly evaporated: Int = 0,
  pub readonly drunk: Int = 0,
} where cells.size == cell_count
  // Every nanoliter that was poured in is still in a cell, or has left in one of the three ways.
  claim @received == water_in(@cells) + @drained + @evaporated + @drunk
  claim @drained >= 0 and @evaporated >= 0 and @drunk >= 0

spec fn water_in(cells: [Cell]) -> Int { cells.sum(cell => cell.water) }

// Only the water may differ between the two.
pub spec fn has_same_materials(bed: Bed, earlier: Bed) -> Bool {
  every place in 0..cell_count { bed.cells[place].material == earlier.cells[place].material }
}

// The two differ only by water that has been poured in.
pub spec fn has_only_gained(bed: Bed, earlier: Bed) -> Bool {
  has_same_materials(bed, earlier)
    and identical(bed, Bed { ..earlier, cells: bed.cells, received: bed.received })
    and every place in 0..cell_count { bed.cells[place].water >= earlier.cells[place].water }
}

// The two differ only by water that has left, and all of that is entered under this heading.
pub spec fn has_only_lost(bed: Bed, earlier: Bed, loss: Loss) -> Bool {
  has_same_materials(bed, earlier)
    and bed.received == earlier.received
    and (loss == :drained or bed.drained == earlier.drained)
    and (loss == :evaporated or bed.evaporated == earlier.evaporated)
    and (loss == :drunk or bed.drunk == earlier.drunk)
    and every place in 0..cell_count { bed.cells[place].water <= earlier.cells[place].water }
}

// The two differ only by this much water, which has gone from the bowl.
pub spec fn has_given_back(bed: Bed, earlier: Bed, amount: Int) -> Bool {
  identical(bed, Bed { ..earlier, received: bed.received, drained: bed.drained })
    and bed.received == earlier.received - amount
    and bed.drained == earlier.drained - amount
}

// The materials may differ. Each cell has kept all the water that fits, and the rest has drained.
pub spec fn has_kept_what_fits(bed: Bed, earlier: Bed) -> Bool {
  identical(bed, Bed { ..earlier, cells: bed.cells, drained: bed.drained })
    and every place, cell in bed.cells {
      cell.water == min(earlier.cells[place].water, cell.material.pore_space())
    }
}

spec fn differs_only_at(bed: Bed, earlier: Bed, place: Place) -> Bool {
  every other in 0..cell_count { other == place or bed.cells[other] == earlier.cells[other] }
}

// A bed starts bone dry, so all the water that it ever holds has been poured into it.
pub fn Bed.new(materials: [Material]) -> Bed {
  require materials.size == cell_count
  claim result.received == 0
  claim every place in 0..cell_count { result.cells[place].material == materials[place] }

  Bed { cells: materials.map(material => Cell.new(material)) }
}

pub fn Bed.stored(self) -> Int {
  claim result + @drained + @evaporated + @drunk == @received

  @cells.sum(cell => Int(cell.water))
}

// Pours as much of `amount` into a cell as it has room for, and returns how much that was.
pub fn Bed.pour(edit self, place: Place, amount: Size) -> Size {
  claim result == min(amount, old @cells[place].room())
  claim @cells[place].water == old @cells[place].water + result
  claim differs_only_at(self, old self, place) and has_same_materials(self, old self)
  claim @received == old @received + result
  claim identical(self, Bed { ..old self, cells: @cells, received: @received })

  poured = min(amount, @cells[place].room())
  @cells[place].add(poured)
  @received += poured
  poured
}

// Takes as much of `amount` from a cell as it holds, and returns how much that was.
pub fn Bed.lose(edit self, place: Place, amount: Size, loss: Loss) -> ignorable Size {
  claim result == min(amount, old @cells[place].water)
  claim @cells[place].water == old @cells[place].water - result
  claim differs_only_at(self, old self, place) and has_same_materials(self, old self)
  claim @received == old @received
  claim @drained == old @drained + (if loss == :drained { result } else { 0 })
  claim @evaporated == old @evaporated + (if loss == :evaporated { result } else { 0 })
  claim @drunk == old @drunk + (if loss == :drunk { result } else { 0 })

  lost = min(amount, @cells[place].water)
  @cells[place].add(-lost)
  match loss {
    :drained => @drained += lost
    :evaporated => @evaporated += lost
    :drunk => @drunk += lost
  }

  lost
}

// Fills a cell with another material. It keeps the water that fits, and the rest drains away.
pub fn Bed.refill(edit self, place: Place, material: Material) {
  claim @cells[place].material == material
  claim @cells[place].water == min(old @cells[place].water, material.pore_space())
  claim differs_only_at(self, old self, place)
  claim identical(self, Bed { ..old self, cells: @cells, drained: @drained })

  @lose(place, max(@cells[place].water - material.pore_space(), 0), :drained)
  @cells[place] = Cell.new(material, @cells[place].water)
}

// Takes all the water out of the bowl, and returns how much that was.
pub fn Bed.empty_bowl(edit self) -> Size {
  claim @drained == 0 and has_given_back(self, old self, result)

  emptied = @drained
  @received -= emptied
  @drained = 0
  emptied
}

// Lets water pass once between each pair of neighbors. The pairs take turns like the bricks in a
// wall, which favors neither left nor right.
pub fn Bed.seep(edit self) {
  claim never panics
  claim @cells == turns.after_step(old @cells)
  claim identical(self, Bed { ..old self, cells: @cells }) and has_same_materials(self, old self)

  @seep_down(0)
  @seep_across(0)
  @seep_down(1)
  @seep_across(1)
}

fn Bed.seep_down(edit self, start: Start) {
  spec goal = turns.after_turn(old @cells, :down, start)
  claim @cells == goal
  claim identical(self, Bed { ..old self, cells: @cells }) and has_same_materials(self, old self)

  for pair in 0..(rows - start) / 2 {
    invariant is_done_up_to(@cells, old @cells, goal, (start + 2 * pair) * columns)

    row = start + 2 * pair
    for column in 0..columns {
      invariant every at in 0..cell_count {
        spec into_pair = at - row * columns
        spec is_done = into_pair < column or columns <= into_pair < columns + column
        @cells[at] == if is_done { goal[at] } else { (old @cells)[at] }
      }

      (upper, lower) = (place_of(column, row), place_of(column, row + 1))
      prove turns.partner(upper, :down, start) == lower
      prove turns.partner(lower, :down, start) == upper
      @exchange(upper, lower, cell_height)
      prove @cells[upper] == goal[upper] and @cells[lower] == goal[lower]
    }
  }
}

fn Bed.seep_across(edit self, start: Start) {
  spec goal = turns.after_turn(old @cells, :across, start)
  claim @cells == goal
  claim identical(self, Bed { ..old self, cells: @cells }) and has_same_materials(self, old self)

  for row in 0..rows {
    invariant is_done_up_to(@cells, old @cells, goal, row * columns)

    prove start == 0 or goal[row * columns] == (old @cells)[row * columns]
    prove start == 0
      or goal[row * columns + columns - 1] == (old @cells)[row * columns + columns - 1]
    for pair in 0..(columns - start) / 2 {
      invariant is_done_up_to(@cells, old @cells, goal, row * columns + start + 2 * pair)

      (left, right) = (place_of(start + 2 * pair, row), place_of(start + 2 * pair + 1, row))
      prove turns.partner(left, :across, start) == right
      prove turns.partner(right, :across, start) == left
      @exchange(left, right, 0)
      prove @cells[left] == goal[left] and @cells[right] == goal[right]
    }
  }
}

// The cells before `end` have reached their goal, and the rest are as they were.
spec fn is_done_up_to(cells: [Cell], before: [Cell], goal: [Cell], end: Int) -> Bool {
  require cells.size == cell_count, before.size == cell_count, goal.size == cell_count

  every at in 0..cell_count {
    cells[at] == if at < end { goal[at] } else { before[at] }
  }
}

// This is the only way in which water gets from one cell to another.
fn Bed.exchange(edit self, first: Place, second: Place, drop: Drop) {
  // The two are neighbors, and `drop` is the true difference in their heights.
  proved require (second == first + columns and drop == cell_height)
    or (second == first + 1 and second % columns > 0 and drop == 0)

  spec moved = flow(old @cells[first], old @cells[second], drop)
  claim @cells[first].water == old @cells[first].water - moved
  claim @cells[second].water == old @cells[second].water + moved
  claim every other in 0..cell_count {
    other == first or other == second or @cells[other] == (old @cells)[other]
  }

  claim has_same_materials(self, old self)
  claim identical(self, Bed { ..old self, cells: @cells })

  amount = flow(@cells[first], @cells[second], drop)
  if amount == 0 { return }
  @cells[first].add(-amount)
  @cells[second].add(amount)
}

spec fn drip_from(cell: Cell) -> Int { max(flow(cell, Cell.new(:air), cell_height), 0) }

// The floor is a mesh with open air below it, so water drips out only where the soil is nearly
// full.
pub fn Bed.drain(edit self) {
  claim never panics

  // The floor's cells lose what would flow into empty air below them, and no other cell loses any.
  spec before = old @cells
  spec floor = place_of(0, rows - 1)
  claim every place in 0..floor { @cells[place] == before[place] }
  claim every place in floor..cell_count {
    @cells[place].water == before[place].water - drip_from(before[place])
  }

  // All of it is entered as drained.
  claim @drained == old @drained + water_in(before) - water_in(@cells)
  claim identical(self, Bed { ..old self, cells: @cells, drained: @drained })
  claim has_same_materials(self, old self)

  // Soil whose suction is a centimeter and a half or more keeps all of its water.
  claim every place, cell in before { cell.suction < 15 * millimeter or @cells[place] == cell }

  outside = Cell.new(:air)
  for column in 0..columns {
    invariant every at in floor + column..cell_count { @cells[at] == before[at] }
    invariant every at in floor..floor + column {
      @cells[at].water == before[at].water - drip_from(before[at])
    }

    place = place_of(column, rows - 1)
    @lose(place, max(flow(@cells[place], outside, cell_height), 0), :drained)
  }
}
