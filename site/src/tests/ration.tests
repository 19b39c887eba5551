// How the ration is shared out, and how it's settled up when a planter's method changes.
import ../controls { Order }
import ../rules/clock
import ../trials { cards_of, rows_of, run_until }
import ../world { World }

test "a drip waits for as many days' ration as its can poured, whatever their size" {
  set_time_limit(2m)
  var world = World.new(:three_ways)
  run_until(edit world, 1, 8)
  run_until(edit world, 1, 9, ration: 200)
  world.obey(:water_by(0, :drip))
  card = cards_of(world)[0]
  expect card.account.total() == 818
  expect card.resumes_at.map(time => clock.describe_to_the_minute(time)) == "Day 3, 07:00"
  run_until(edit world, 4, 7, ration: 200)
  expect cards_of(world)[0].account.total() == 1018
}

test "a change of method that's undone at once has a can pour the rest of a round that it missed" {
  set_time_limit(10m)
  var world = World.new(:gravel_myth)
  run_until(edit world, 19, 12)
  world.obey(:toggle_reuse(2))
  run_until(edit world, 20, 8)
  for order in [Order.water_by(2, :drip), :undo] { world.obey(order) }
  for (day, hour, total) in [(20, 8, 6413), (20, 10, 7295), (22, 6, 7295)] {
    run_until(edit world, day, hour)
    expect cards_of(world)[2].account.total() == total
  }

  row = rows_of(world)[2]
  expect row.watering == "Can, Reuse" and row.is_changed
}
