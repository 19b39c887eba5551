// What a row of the notebook names, when it stops changing, and what its marks promise.
import random
import shading { vec2 }
import ../controls { Gesture, Order, Pointer, Settings, Speed }
import ../results { Entry }
import ../rules/clock
import ../rules/design { Method }
import ../rules/experiments { Experiment }
import ../rules/garden { Garden }
import ../world { World }
import ./helpers/deeds { WholeDeed, perform }
import ./helpers/gardens { at }
import ./helpers/worlds {
  cards_of, days, lay, marks, play_until, report_of, rest_of_season, rows_of, short_season,
  whole_season,
}

fn water_of(row: Entry) -> [Int; 4] { [row.drunk, row.stored, row.evaporated, row.drained] }

// The soil and the watering in each planter's row of the notebook.
fn credits(world: World) -> List<(Text, Text)> {
  rows_of(world).map(entry => (entry.soil, entry.watering))
}

test "the notebook names all that a plant has lived with, and nothing else" {
  set_time_limit(2m)

  // The second plant is left to die, while the other two live.
  var midway = World.new(:three_soils)
  midway.obey(:water_by(1, :hand))
  while midway.garden.planters[1].plant.is_alive() {
    midway.advance(Settings { speed: :fastest }, 0.05)
  }

  expect credits(midway) == [("Clay", "Drip"), ("Loam", "By hand"), ("Gravel", "Drip")]
  for id in 0..3 {
    for method in Method.all {
      for speed in [Speed.paused, :normal] {
        var world = copy midway, expected = credits(midway)
        world.obey(:water_by(id, method))
        world.use_tool(:press(Pointer { uv: vec2(0.375 + F32(id) / 4, 0.6), aspect: 2 }), :sand)
        for _ in 0..2 { world.advance(Settings { speed }, 0.05) }
        if id != 1 and speed != :paused {
          expected[id].0 += ", Your own mix"
          if method != :drip { expected[id].1 += ", {method.label}" }
        }

        expect credits(world) == expected

        // The next plants know nothing of this season.
        world.obey(:replant)
        world.advance(Settings { speed }, 0.05)
        expect credits(world)[id] == ("Your own mix", method.label)
      }
    }
  }
}

test "a row names Reuse just if its plant lived with it, or is about to" {
  set_time_limit(2m)
  var world = World.new(:three_soils)
  for order in [Order.water_by(1, :hand), :toggle_reuse(2)] { world.obey(order) }
  expect credits(world).map(row => row.1) == ["Drip", "By hand", "Drip, Reuse"]
  while world.garden.planters[1].plant.is_alive() {
    world.advance(Settings { speed: :fastest }, 0.05)
  }

  for id in 0..3 { world.obey(:toggle_reuse(id)) }
  expect credits(world).map(row => row.1) == ["Drip", "By hand", "Drip, Reuse"]
  world.advance(Settings {}, 0.05)
  expect credits(world).map(row => row.1) == ["Drip, Reuse", "By hand", "Drip, Reuse"]
}

test "a row keeps what its plant last lived with, whatever is done after it has died" {
  set_time_limit(2m)
  var world = World.new(:three_soils)
  for order in [Order.water_by(1, :hand), :replant] { world.obey(order) }
  lived_with = world.arrangements()[1]
  while world.garden.planters[1].plant.is_alive() {
    world.advance(Settings { speed: :fastest }, 0.05)
  }

  for id in 0..3 { lay(edit world, id, :sand, 0, 5) }
  world.advance(Settings { ration: 300 }, 0.05)
  rows = rows_of(world)
  expect marks(world) == [true, false, true]
  expect rows.map(row => row.ration) == [300, 450, 300]
  expect rows.map(row => row.arrangement.unpack())
    == [world.arrangements()[0], lived_with, world.arrangements()[2]]
}

test "a copy and a new ration change nothing in a dead plant's row, and mark the living ones" {
  set_time_limit(4m)
  var world = World.new(:three_ways)
  for order in [Order.water_by(0, :hand), :replant] { world.obey(order) }
  play_until(edit world, at(7, 7))
  expect cards_of(world)[0].condition == :dead
  world.obey(:copy_planter(2, 0))
  play_until(edit world, at(8, 7), ration: 300)
  rows = rows_of(world)
  expect rows[0].watering == "By hand" and water_of(rows[0]) == [55, 75, 38, 0]
  expect rows.map(row => (row.ration, row.is_changed, row.is_unfinished))
    == [(450, false, false), (300, true, true), (300, true, true)]
}

test "Reuse changes no row of a plant that has died, in its own planter or in a neighbor" {
  set_time_limit(10m)
  var world = World.new(:three_soils)
  play_until(edit world, at(22, 12))
  world.obey(:toggle_reuse(2))
  play_until(edit world, at(23, 8))
  expect cards_of(world)[2].account.drained == 0 and rows_of(world)[2].drained == 5843

  _ = rest_of_season(edit world)
  rows = rows_of(world)
  expect rows.map(water_of) == [[4616, 1534, 1850, 0], [5614, 569, 1817, 0], [1873, 156, 128, 5843]]
  expect rows.all(row => row.watering == "Drip" and not row.is_changed and not row.is_unfinished)

  _ = whole_season(edit world)
  expect clock.day(world.garden.time) == 44 and rows_of(world)[..2] == rows[..2]
}

test "a season's outcome stays as it was, whatever is done before the next one" {
  set_time_limit(2m)
  var world = short_season()
  outcomes = rest_of_season(edit world, ration: 800)

  world.obey(:water_by(0, :pot))
  world.use_tool(:press(Pointer { uv: vec2(0.625, 0.6), aspect: 2 }), :sand)
  world.use_tool(:release, :sand)
  for _ in 0..20 { world.advance(Settings { speed: :fastest }, 0.05) }
  after = report_of(world)
  expect after.outcomes == outcomes
  expect after.cards[0].method == :pot and after.cards[1].title == "Your own mix"
  expect after.cards[0].account.evaporated > outcomes[0].account.evaporated

  world.obey(:replant)
  (fresh, unplayed) = (report_of(world), World.arranged(:three_soils, world.arrangements()))
  expect not fresh.is_over and fresh.outcomes == report_of(unplayed).outcomes
  expect fresh.cards == cards_of(unplayed)
}

test "a change before any time has passed marks the row, since the seedling was already watered in" {
  var world = World.new(:three_soils)
  lay(edit world, 0, :gravel, 0, 10)
  world.obey(:undo)

  // These change nothing.
  lay(edit world, 1, :loam, 0, 10)
  for order in [Order.water_by(2, :drip), :copy_planter(2, 2)] { world.obey(order) }
  world.advance(Settings { speed: :paused, ration: 100 }, 0.05)
  expect marks(world) == [false, false, false]
  world.advance(Settings {}, 0.05)
  expect marks(world) == [true, false, false]
}

test "switching Reuse marks a row, and one that had it all along is repeated by a copy" {
  set_time_limit(10m)
  var world = World.new(:three_soils)
  world.obey(:toggle_reuse(2))
  world.advance(Settings {}, 0.05)
  expect marks(world) == [false, false, true]

  rows = results.entries(1, whole_season(edit world))
  expect rows[2].healthy_days == 25.3 and marks(world) == [false, false, false]
  for order in [Order.begin(:detours), :copy_row(rows[2].arrangement.unpack(), 0)] {
    world.obey(order)
  }

  expect days(whole_season(edit world))[0] == 25.3
  expect water_of(rows_of(world)[0]) == water_of(rows[2])
}

test "a planter and its copy are tied, with the same unmarked row" {
  set_time_limit(10m)
  var world = World.new(:gravel_myth)
  world.obey(:copy_planter(0, 1))
  rows = results.entries(1, whole_season(edit world))
  expect results.verdict(rows, true) == "Planters 1 and 2 are tied, with 20.2 healthy days."
  expect rows[..2].all(row => row.soil == "All loam" and row.watering == "Can")
  expect rows.map(water_of) == [[5725, 528, 1747, 0], [5725, 528, 1747, 0], [3658, 375, 2381, 1586]]
  expect rows[2].healthy_days == 12.5
    and rows.all(row => not row.is_changed and not row.is_unfinished)
}

test "whatever was done in a season, an unmarked planter is as its row would be if left alone" (
  experiment: Experiment,
  deeds: List<(WholeDeed, Speed, Bool)>,
) {
  set_time_limit(4m)
  var world = World.new(experiment), settings = Settings {}
  for (deed, speed, is_stinted) in deeds {
    perform(edit world, edit settings, deed)
    world.advance(Settings { speed, ration: if is_stinted { 200 } else { 450 } }, 0.02)
  }

  ration = rows_of(world)[0].ration
  world.advance(Settings { ration }, 0.05)

  // Each row goes in the next planter along.
  rows = rows_of(world)
  var again = Garden.new([2, 0, 1].map(id => rows[id].arrangement.unpack().design))
  while again.time < world.garden.time { again.step(ration) }
  for id, row in rows {
    expect row.is_changed or again.planters[(id + 1) % 3] == world.garden.planters[id]
  }
}

test "however dead planters are meddled with, an unmarked row comes out the same when it's repeated" {
  set_time_limit(10m)
  var world = short_season(), rng = random.new(each(1, 2, 3))
  world.obey(:replant)
  while not world.garden.is_over() {
    id = rng.below(3)
    if not world.garden.planters[id].plant.is_alive() {
      match rng.below(4) {
        0 => world.obey(:toggle_reuse(id))
        1 => world.obey(:water_by(id, Method.all[rng.below(4)]))
        2 => lay(edit world, id, :gravel, 0, rng.below(30))
        else => for gesture in [Gesture.leave, :nudge(vec2(0, 0), id), :press_here] {
          world.use_tool(gesture, :can)
        }
      }
    }

    world.advance(Settings { ration: 800 }, 1)
    world.use_tool(:release, :can)
  }

  // Each row goes in the next planter along.
  rows = rows_of(world)
  expect rows.all(row => not row.is_changed and not row.is_unfinished)
  for id, row in rows {
    world.obey(:copy_row(row.arrangement.unpack(), (id + 1) % 3))
  }

  _ = whole_season(edit world, ration: 800)
  for id, row in rows {
    expect Entry { ..rows_of(world)[(id + 1) % 3], planter: row.planter } == row
  }
}
