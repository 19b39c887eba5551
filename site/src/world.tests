import random
import shading { vec2 }
import ./controls { Pointer, Speed }
import ./results { Entry }
import ./rules/design { nearest_outlet }
import ./rules/units { steps_per_day }
import ./tests/helpers/deeds { Deed, Fitting, WholeDeed, perform }
import ./tests/helpers/gardens { at }
import ./tests/helpers/worlds {
  cards_of, click, days, lay, play_until, report_of, rest_of_season, rows_of, titles, whole_season,
}

test "no way of using the tools upsets the books that the page shows" (
  experiment: Experiment,
  deeds: List<Deed>,
) {
  var world = World.new(experiment), settings = Settings {}
  for deed in deeds {
    perform(edit world, edit settings, deed)
    world.advance(settings, 0.02)
  }

  report = world.report(settings)
  expect report.ledger.in_barrel + report.cards.sum(one => one.account.total()) == 24_000
}

test "a can that's held too long empties the planter's share, and the page says so" {
  set_time_limit(2m)
  var world = World.new(:three_soils)
  world.use_tool(:press(Pointer { uv: vec2(0.875, 0.2), aspect: 2 }), :can)
  world.advance(Settings {}, 0.05)
  expect report_of(world).remark is none
  for _ in 0..600 { world.advance(Settings {}, 0.05) }
  expect report_of(world).remark == "This planter has had all of its share."
  expect cards_of(world)[2].account.total() == 8000
}

// A short season, in which the dripper floods the clay and the other two are left dry.
fn short_season() -> World {
  var world = World.new(:three_soils)
  for id in 1..=2 { world.obey(:water_by(id, :hand)) }
  world
}

// Goes through frames of these speeds and rates again and again, as the page would.
fn play_to_the_end(edit world: World, frames: [(Speed, F32)]) {
  while not world.garden.is_over() and world.garden.time < 20 * steps_per_day {
    for (speed, rate) in frames { world.advance(Settings { speed, ration: 800 }, 1 / rate) }
  }
}

// The page treats anything slower than 20 frames a second as 20.
const paces: List<List<(Speed, F32)>> = [
  [(:normal, 20)],
  [(:normal, 144)],
  [(:fast, 30)],
  [(:fast, 59.94)],
  [(:fastest, 20)],
  [(:fastest, 240)],
  [(:fastest, 23), (:paused, 60), (:normal, 500), (:fast, 41)],
]

test "a season ends the same at every speed and frame rate" {
  set_time_limit(5m)

  // This garden is stepped with no frames at all.
  var plain = short_season().garden, histories = short_season().histories
  for id, planter in plain.planters { histories[id].note(planter.plant, 800) }
  var endings = [0, 1, 2].map(id => Outcome.of(id, plain.planters[id], histories[id], 800))
  while not plain.is_over() and plain.time < 20 * steps_per_day {
    plain.step(800)
    for id, planter in plain.planters {
      if endings[id].is_unfinished { endings[id] = Outcome.of(id, planter, histories[id], 800) }
    }
  }

  expect plain.is_over()

  for frames in paces {
    var world = short_season(), later = copy plain
    play_to_the_end(edit world, frames)
    expect report_of(world).outcomes == endings

    // The last frame can run past the end, and the garden is still the same to the nanoliter.
    while later.time < world.garden.time { later.step(800) }
    expect world.garden == later
  }
}

test "the clock keeps to its speed at any frame rate" {
  for rate in [20, 30, 60, 75, 144, 1000] {
    for (speed, steps) in [(Speed.paused, 0), (:normal, 60), (:fast, 240), (:fastest, 720)] {
      var world = short_season()
      for _ in 0..rate { world.advance(Settings { speed }, 1 / F32(rate)) }

      // Rounding can leave the second's last step for the next frame.
      expect steps - 1 <= world.garden.time - clock.morning <= steps
    }
  }
}

test "a season's outcome stays as it was, whatever is done before the next one" {
  set_time_limit(2m)
  var world = short_season()
  play_to_the_end(edit world, [(:fastest, 20)])
  outcomes = report_of(world).outcomes

  world.obey(:water_by(0, :pot))
  world.use_tool(:press(Pointer { uv: vec2(0.625, 0.6), aspect: 2 }), :sand)
  world.use_tool(:release, :sand)
  for _ in 0..20 { world.advance(Settings { speed: :fastest }, 0.05) }
  after = report_of(world)
  expect after.outcomes == outcomes
  expect after.cards[0].method == :pot and after.cards[1].title == "Your own mix"
  expect after.cards[0].account.evaporated > outcomes[0].account.evaporated

  world.obey(:replant)
  (fresh, unplayed) = (report_of(world), World.arranged(:three_soils, world.arrangements()))
  expect not fresh.is_over and fresh.outcomes == report_of(unplayed).outcomes
  expect fresh.cards == cards_of(unplayed)
}

// The soil and the watering in each planter's row of the notebook.
fn credits(world: World) -> List<(Text, Text)> {
  rows_of(world).map(entry => (entry.soil, entry.watering))
}

test "the notebook names all that a plant has lived with, and nothing else" {
  set_time_limit(2m)

  // The second plant is left to die, while the other two live.
  var midway = World.new(:three_soils)
  midway.obey(:water_by(1, :hand))
  while midway.garden.planters[1].plant.is_alive() {
    midway.advance(Settings { speed: :fastest }, 0.05)
  }

  expect credits(midway) == [("Clay", "Drip"), ("Loam", "By hand"), ("Gravel", "Drip")]
  for id in 0..3 {
    for method in Method.all {
      for speed in [Speed.paused, :normal] {
        var world = copy midway, expected = credits(midway)
        world.obey(:water_by(id, method))
        world.use_tool(:press(Pointer { uv: vec2(0.375 + F32(id) / 4, 0.6), aspect: 2 }), :sand)
        for _ in 0..2 { world.advance(Settings { speed }, 0.05) }
        if id != 1 and speed != :paused {
          expected[id].0 += ", Your own mix"
          if method != :drip { expected[id].1 += ", {method.label}" }
        }

        expect credits(world) == expected

        // The next plants know nothing of this season.
        world.obey(:replant)
        world.advance(Settings { speed }, 0.05)
        expect credits(world)[id] == ("Your own mix", method.label)
      }
    }
  }
}

test "trying a pot doesn't move the dripper, or change how the season ends" {
  set_time_limit(10m)
  var world = World.new(:three_soils)
  for order in [Order.water_by(2, :pot), :replant, :water_by(2, :drip), :replant] {
    world.obey(order)
  }

  expect world.garden.planters[2].design.outlet_x() == 13 and not report_of(world).is_rearranged
  expect days(rest_of_season(edit world)) == [18.4, 19.9, 8.5]
}

test "the menu puts a pot and a dripper back where the tools left them" {
  var world = World.new(:three_soils)
  click(edit world, :pot, 2, 26)
  click(edit world, :drip, 2, 5)
  for (method, x) in [(Method.pot, 26), (:drip, 5)] {
    world.obey(:water_by(2, method))
    expect world.garden.planters[2].design.outlet_x() == x
  }
}

// Where each planter's dripper and pot go if they're chosen first thing.
table first_places(experiment: Experiment) -> [(Int, Int); 3] {
  :three_gardeners => [(15, 12), (14, 12), (12, 12)]
  :gravel_myth     => [(15, 12), (15, 12), (15, 12)]
  :three_ways      => [(15, 12), (15, 12), (12, 12)]
  :three_soils     => [(13, 12), (13, 12), (13, 12)]
  :detours         => [(7, 7), (14, 12), (4, 6)]
}

test "a dripper or a pot is always where its planter last had one in this experiment" (
  experiment: Experiment,
  fittings: List<Fitting>,
) {
  var world = World.new(experiment), settings = Settings {}, places = first_places(experiment)
  for fitting in fittings {
    perform(edit world, edit settings, fitting)
    if fitting is :hang(id, x) { places[id].0 = x }
    if fitting is :bury(id, x) { places[id].1 = nearest_outlet(:pot, x) }
    if fitting is :begin(next) { places = first_places(next) }
    for id, design in world.garden.designs() {
      if design.method == :drip { expect design.outlet_x() == places[id].0 }
      if design.method == :pot { expect design.outlet_x() == places[id].1 }
    }
  }
}

test "a layer of gravel makes one planter match the next, and their seasons end alike" {
  set_time_limit(10m)
  var world = World.new(:gravel_myth)
  lay(edit world, 0, :gravel, 15, 30)
  expect titles(world) == ["Your own mix", "Some gravel", "Lots of gravel"]
  expect world.garden.designs()[0] == world.garden.designs()[1]
  expect days(whole_season(edit world)) == [15.8, 15.8, 12.5]
}

test "a layer leaves a buried pot where it is, and is unbroken once that's lifted" {
  set_time_limit(10m)
  var world = World.new(:three_ways)
  lay(edit world, 2, :sand, 5, 12)
  expect world.garden.planters[2].bed.cells.any(cell => cell.material == :terracotta)
  expect days(whole_season(edit world))[2] == 24.5

  world.obey(:water_by(2, :drip))
  expect world.garden.planters[2].bed.cells.count(cell => cell.material == :sand) == 7 * 36
  expect days(whole_season(edit world))[2] == 18.4
}

// All three have the third gardener's soils, and each is watered in its own way.
fn three_of_mulched_loam() -> World {
  var world = World.new(:three_gardeners)
  for id in 0..2 { world.obey(:copy_planter(2, id)) }
  expect world.garden.designs().all(design => design.method == :pot)
  for (id, method) in [(0, Method.can), (1, :drip)] { world.obey(:water_by(id, method)) }
  world
}

test "a copy has its source's title, soils, method and places" {
  set_time_limit(10m)
  var world = three_of_mulched_loam()
  expect titles(world) == ["Mulched loam", "Mulched loam", "Mulched loam"]
  expect world.garden.planters[1].design.outlet_x() == 12
  expect world.garden.planters[2] == World.new(:three_gardeners).garden.planters[2]
  expect days(whole_season(edit world), places: 2) == [21.75, 23.29, 26.08]
  expect marks(world) == [false, false, false]
}

test "soils keep their title until they change, and get the experiment's own back" {
  var world = World.new(:gravel_myth)
  world.obey(:copy_planter(2, 0))
  for (tool, top, title) in [
    (Tool.gravel, 20, "Lots of gravel"),
    (:loam, 20, "Your own mix"),
    (:loam, 0, "All loam"),
  ] {
    lay(edit world, 0, tool, top, 30)
    expect titles(world) == [title, "Some gravel", "Lots of gravel"]
  }
}

// What Undo and Redo are offered for.
fn offers(world: World) -> (Bool, Bool) { (report_of(world).can_undo, report_of(world).can_redo) }

test "four Undos take back two copies and two methods, even after Replant" {
  var world = three_of_mulched_loam()
  mine = world.arrangements()
  world.obey(:replant)
  for _ in 0..4 { world.obey(:undo) }
  expect world.arrangements() == Experiment.three_gardeners.arrangements()
  expect offers(world) == (false, true) and not report_of(world).is_rearranged
  for _ in 0..4 { world.obey(:redo) }
  expect world.arrangements() == mine and offers(world) == (true, false)
}

test "Undo and Redo move along a plain list of the arrangements that there have been" (
  deeds: List<WholeDeed>,
) {
  set_time_limit(2m)
  var world = World.new(:three_gardeners), settings = Settings {}, now = 0
  var seen: List<List<Arrangement>> = [world.arrangements()]
  for deed in deeds {
    perform(edit world, edit settings, deed)
    match deed {
      :undo => now = max(now - 1, 0)
      :redo => now = min(now + 1, seen.size - 1)
      :begin(experiment) => (seen, now) = ([experiment.arrangements()], 0)
      else => if world.arrangements() != seen[now] {
        seen.truncate(now + 1)
        seen.push(world.arrangements())
        now += 1
      }
    }

    expect world.arrangements() == seen[now]
    expect world.garden.designs() == seen[now].map(arrangement => arrangement.design)
    expect offers(world) == (now > 0, now < seen.size - 1)
    world.advance(settings, 0.05)
  }
}

test "Undo goes back through the last hundred changes" {
  var world = World.new(:three_soils), seen = List<List<Arrangement>>()
  for k in 0..120 {
    seen.push(world.arrangements())
    click(edit world, :drip, 0, k % 35 + 1)
  }

  for earlier in reverse seen[20..] {
    world.obey(:undo)
    expect world.arrangements() == earlier
  }

  expect offers(world) == (false, true)
}

test "Undo in the middle of a stroke takes it back, and ends it" {
  var world = World.new(:three_soils)
  world.obey(:water_by(2, :can))
  before = world.arrangements()

  // Escape doesn't split the stroke.
  onward = Gesture.nudge(vec2(48, 0), none)
  for gesture in [Gesture.nudge(vec2(0, 0), none), :press_here, :drop_layer, onward] {
    world.use_tool(gesture, :sand)
  }

  world.obey(:undo)
  for gesture in [onward, :release] { world.use_tool(gesture, :sand) }
  expect world.arrangements() == before
  world.obey(:redo)
  expect titles(world) == ["Your own mix", "Your own mix", "Gravel"]
}

// Which rows are marked "Changed".
fn marks(world: World) -> List<Bool> { rows_of(world).map(row => row.is_changed) }

test "a change before any time has passed marks the row, since the seedling was already watered in" {
  var world = World.new(:three_soils)
  lay(edit world, 0, :gravel, 0, 10)
  world.obey(:undo)

  // These change nothing.
  lay(edit world, 1, :loam, 0, 10)
  for order in [Order.water_by(2, :drip), :copy_planter(2, 2)] { world.obey(order) }
  world.advance(Settings { speed: :paused, ration: 100 }, 0.05)
  expect marks(world) == [false, false, false]
  world.advance(Settings {}, 0.05)
  expect marks(world) == [true, false, false]
}

test "a row keeps what its plant last lived with, whatever is done after it has died" {
  set_time_limit(2m)
  var world = World.new(:three_soils)
  for order in [Order.water_by(1, :hand), :replant] { world.obey(order) }
  lived_with = world.arrangements()[1]
  while world.garden.planters[1].plant.is_alive() {
    world.advance(Settings { speed: :fastest }, 0.05)
  }

  for id in 0..3 { lay(edit world, id, :sand, 0, 5) }
  world.advance(Settings { ration: 300 }, 0.05)
  rows = rows_of(world)
  expect marks(world) == [true, false, true]
  expect rows.map(row => row.ration) == [300, 450, 300]
  expect rows.map(row => row.arrangement.unpack())
    == [world.arrangements()[0], lived_with, world.arrangements()[2]]
}

test "whatever was done in a season, an unmarked planter is as its row would be if left alone" (
  experiment: Experiment,
  deeds: List<(WholeDeed, Speed, Bool)>,
) {
  set_time_limit(4m)
  var world = World.new(experiment), settings = Settings {}
  for (deed, speed, is_stinted) in deeds {
    perform(edit world, edit settings, deed)
    world.advance(Settings { speed, ration: if is_stinted { 200 } else { 450 } }, 0.02)
  }

  ration = rows_of(world)[0].ration
  world.advance(Settings { ration }, 0.05)

  // Each row goes in the next planter along.
  rows = rows_of(world)
  var again = Garden.new([2, 0, 1].map(id => rows[id].arrangement.unpack().design))
  while again.time < world.garden.time { again.step(ration) }
  for id, row in rows {
    expect row.is_changed or again.planters[(id + 1) % 3] == world.garden.planters[id]
  }
}

test "switching Reuse marks a row, and one that had it all along is repeated by a copy" {
  set_time_limit(10m)
  var world = World.new(:three_soils)
  world.obey(:toggle_reuse(2))
  world.advance(Settings {}, 0.05)
  expect marks(world) == [false, false, true]

  rows = results.entries(1, whole_season(edit world))
  expect rows[2].healthy_days == 25.3 and marks(world) == [false, false, false]
  for order in [Order.begin(:detours), :copy_row(rows[2].arrangement.unpack(), 0)] {
    world.obey(order)
  }

  expect days(whole_season(edit world))[0] == 25.3
  expect water_of(rows_of(world)[0]) == water_of(rows[2])
}

test "a row names Reuse just if its plant lived with it, or is about to" {
  set_time_limit(2m)
  var world = World.new(:three_soils)
  for order in [Order.water_by(1, :hand), :toggle_reuse(2)] { world.obey(order) }
  expect credits(world).map(row => row.1) == ["Drip", "By hand", "Drip, Reuse"]
  while world.garden.planters[1].plant.is_alive() {
    world.advance(Settings { speed: :fastest }, 0.05)
  }

  for id in 0..3 { world.obey(:toggle_reuse(id)) }
  expect credits(world).map(row => row.1) == ["Drip", "By hand", "Drip, Reuse"]
  world.advance(Settings {}, 0.05)
  expect credits(world).map(row => row.1) == ["Drip, Reuse", "By hand", "Drip, Reuse"]
}

fn water_of(row: Entry) -> [Int; 4] { [row.drunk, row.stored, row.evaporated, row.drained] }

test "Reuse changes no row of a plant that has died, in its own planter or in a neighbor" {
  set_time_limit(10m)
  var world = World.new(:three_soils)
  play_until(edit world, at(22, 12))
  world.obey(:toggle_reuse(2))
  play_until(edit world, at(23, 8))
  expect cards_of(world)[2].account.drained == 0 and rows_of(world)[2].drained == 5843

  _ = rest_of_season(edit world)
  rows = rows_of(world)
  expect rows.map(water_of) == [[4616, 1534, 1850, 0], [5614, 569, 1817, 0], [1873, 156, 128, 5843]]
  expect rows.all(row => row.watering == "Drip" and not row.is_changed and not row.is_unfinished)

  _ = whole_season(edit world)
  expect clock.day(world.garden.time) == 44 and rows_of(world)[..2] == rows[..2]
}

test "however dead planters are meddled with, an unmarked row comes out the same when it's repeated" {
  set_time_limit(10m)
  var world = short_season(), rng = random.new(each(1, 2, 3))
  world.obey(:replant)
  while not world.garden.is_over() {
    id = rng.below(3)
    if not world.garden.planters[id].plant.is_alive() {
      match rng.below(4) {
        0 => world.obey(:toggle_reuse(id))
        1 => world.obey(:water_by(id, Method.all[rng.below(4)]))
        2 => lay(edit world, id, :gravel, 0, rng.below(30))
        else => for gesture in [Gesture.leave, :nudge(vec2(0, 0), id), :press_here] {
          world.use_tool(gesture, :can)
        }
      }
    }

    world.advance(Settings { ration: 800 }, 1)
    world.use_tool(:release, :can)
  }

  // Each row goes in the next planter along.
  rows = rows_of(world)
  expect rows.all(row => not row.is_changed and not row.is_unfinished)
  for id, row in rows {
    world.obey(:copy_row(row.arrangement.unpack(), (id + 1) % 3))
  }

  _ = whole_season(edit world, ration: 800)
  for id, row in rows {
    expect Entry { ..rows_of(world)[(id + 1) % 3], planter: row.planter } == row
  }
}
