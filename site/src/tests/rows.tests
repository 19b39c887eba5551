// What a row of the notebook holds, and when it's marked.
import ../controls { Order }
import ../results { Entry }
import ../world { World }
import ./helpers/gardens { at }
import ./helpers/worlds { cards_of, rows_of, play_until, whole_season }

fn water_of(row: Entry) -> [Int; 4] { [row.drunk, row.stored, row.evaporated, row.drained] }

test "a planter and its copy are tied, with the same unmarked row" {
  set_time_limit(10m)
  var world = World.new(:gravel_myth)
  world.obey(:copy_planter(0, 1))
  rows = results.entries(1, whole_season(edit world))
  expect results.verdict(rows, true) == "Planters 1 and 2 are tied, with 20.2 healthy days."
  expect rows[..2].all(row => row.soil == "All loam" and row.watering == "Can")
  expect rows.map(water_of) == [[5725, 528, 1747, 0], [5725, 528, 1747, 0], [3658, 375, 2381, 1586]]
  expect rows[2].healthy_days == 12.5
    and rows.all(row => not row.is_changed and not row.is_unfinished)
}

test "a copy and a new ration change nothing in a dead plant's row, and mark the living ones" {
  set_time_limit(4m)
  var world = World.new(:three_ways)
  for order in [Order.water_by(0, :hand), :replant] { world.obey(order) }
  play_until(edit world, at(7, 7))
  expect cards_of(world)[0].condition == :dead
  world.obey(:copy_planter(2, 0))
  play_until(edit world, at(8, 7), ration: 300)
  rows = rows_of(world)
  expect rows[0].watering == "By hand" and water_of(rows[0]) == [55, 75, 38, 0]
  expect rows.map(row => (row.ration, row.is_changed, row.is_unfinished))
    == [(450, false, false), (300, true, true), (300, true, true)]
}
