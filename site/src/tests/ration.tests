// How the ration is shared out, and how it's settled up when a planter's method changes.
import ../controls { Order }
import ../world { World }
import ./helpers/gardens { at }
import ./helpers/worlds { cards_of, rows_of, play_until }

test "a drip waits for as many days' ration as its can poured, whatever their size" {
  set_time_limit(2m)
  var world = World.new(:three_ways)
  play_until(edit world, at(1, 8))
  play_until(edit world, at(1, 9), ration: 200)
  world.obey(:water_by(0, :drip))
  card = cards_of(world)[0]
  expect card.account.total() == 818 and card.resumes_at == at(3, 7)
  play_until(edit world, at(4, 7), ration: 200)
  expect cards_of(world)[0].account.total() == 1018
}

test "a change of method that's undone at once has a can pour the rest of a round that it missed" {
  set_time_limit(10m)
  var world = World.new(:gravel_myth)
  play_until(edit world, at(19, 12))
  world.obey(:toggle_reuse(2))
  play_until(edit world, at(20, 8))
  for order in [Order.water_by(2, :drip), :undo] { world.obey(order) }
  for (time, total) in [(at(20, 8), 6413), (at(20, 10), 7295), (at(22, 6), 7295)] {
    play_until(edit world, time)
    expect cards_of(world)[2].account.total() == total
  }

  row = rows_of(world)[2]
  expect row.watering == "Can, Reuse" and row.is_changed
}
