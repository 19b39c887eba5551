// Where drippers and pots go, and what layers and copies do to a planter.
import ../controls { Order, Settings, Tool }
import ../rules/design { Method, nearest_outlet }
import ../rules/experiments { Experiment }
import ../world { World }
import ./helpers/deeds { Fitting, perform }
import ./helpers/worlds {
  click, days, lay, marks, report_of, rest_of_season, three_of_mulched_loam, titles, whole_season,
}

test "trying a pot doesn't move the dripper, or change how the season ends" {
  set_time_limit(10m)
  var world = World.new(:three_soils)
  for order in [Order.water_by(2, :pot), :replant, :water_by(2, :drip), :replant] {
    world.obey(order)
  }

  expect world.garden.planters[2].design.outlet_x() == 13 and not report_of(world).is_rearranged
  expect days(rest_of_season(edit world)) == [18.4, 19.9, 8.5]
}

test "the menu puts a pot and a dripper back where the tools left them" {
  var world = World.new(:three_soils)
  click(edit world, :pot, 2, 26)
  click(edit world, :drip, 2, 5)
  for (method, x) in [(Method.pot, 26), (:drip, 5)] {
    world.obey(:water_by(2, method))
    expect world.garden.planters[2].design.outlet_x() == x
  }
}

// Where each planter's dripper and pot go if they're chosen first thing.
table first_places(experiment: Experiment) -> [(Int, Int); 3] {
  :three_gardeners => [(15, 12), (14, 12), (12, 12)]
  :gravel_myth     => [(15, 12), (15, 12), (15, 12)]
  :three_ways      => [(15, 12), (15, 12), (12, 12)]
  :three_soils     => [(13, 12), (13, 12), (13, 12)]
  :detours         => [(7, 7), (14, 12), (4, 6)]
}

test "a dripper or a pot is always where its planter last had one in this experiment" (
  experiment: Experiment,
  fittings: List<Fitting>,
) {
  var world = World.new(experiment), settings = Settings {}, places = first_places(experiment)
  for fitting in fittings {
    perform(edit world, edit settings, fitting)
    if fitting is :hang(id, x) { places[id].0 = x }
    if fitting is :bury(id, x) { places[id].1 = nearest_outlet(:pot, x) }
    if fitting is :begin(next) { places = first_places(next) }
    for id, design in world.garden.designs() {
      if design.method == :drip { expect design.outlet_x() == places[id].0 }
      if design.method == :pot { expect design.outlet_x() == places[id].1 }
    }
  }
}

test "a layer of gravel makes one planter match the next, and their seasons end alike" {
  set_time_limit(10m)
  var world = World.new(:gravel_myth)
  lay(edit world, 0, :gravel, 15, 30)
  expect titles(world) == ["Your own mix", "Some gravel", "Lots of gravel"]
  expect world.garden.designs()[0] == world.garden.designs()[1]
  expect days(whole_season(edit world)) == [15.8, 15.8, 12.5]
}

test "a layer leaves a buried pot where it is, and is unbroken once that's lifted" {
  set_time_limit(10m)
  var world = World.new(:three_ways)
  lay(edit world, 2, :sand, 5, 12)
  expect world.garden.planters[2].bed.cells.any(cell => cell.material == :terracotta)
  expect days(whole_season(edit world))[2] == 24.5

  world.obey(:water_by(2, :drip))
  expect world.garden.planters[2].bed.cells.count(cell => cell.material == :sand) == 7 * 36
  expect days(whole_season(edit world))[2] == 18.4
}

test "a copy has its source's title, soils, method and places" {
  set_time_limit(10m)
  var world = three_of_mulched_loam()
  expect titles(world) == ["Mulched loam", "Mulched loam", "Mulched loam"]
  expect world.garden.planters[1].design.outlet_x() == 12
  expect world.garden.planters[2] == World.new(:three_gardeners).garden.planters[2]
  expect days(whole_season(edit world), places: 2) == [21.75, 23.29, 26.08]
  expect marks(world) == [false, false, false]
}

test "soils keep their title until they change, and get the experiment's own back" {
  var world = World.new(:gravel_myth)
  world.obey(:copy_planter(2, 0))
  for (tool, top, title) in [
    (Tool.gravel, 20, "Lots of gravel"),
    (:loam, 20, "Your own mix"),
    (:loam, 0, "All loam"),
  ] {
    lay(edit world, 0, tool, top, 30)
    expect titles(world) == [title, "Some gravel", "Lots of gravel"]
  }
}
