// Helpers for tests that play a world with no page, by the orders and gestures that a page sends.
import shading { vec2 }
import ../../controls { Gesture, Settings, Tool }
import ../../outcome { Outcome }
import ../../report { Card, Report }
import ../../results { Entry }
import ../../rules/design { Depth, Method, Outlet, ground_line }
import ../../rules/garden { PlanterId }
import ../../rules/units { steps_per_hour }
import ../../rules/watering { Ration }
import ../../world { World }

// Drags out a layer with the keys, whose hand starts 8.5 cm below the rim.
pub fn lay(edit world: World, id: PlanterId, tool: Tool, from: Depth, to: Depth) {
  gestures = [
    Gesture.leave,
    :nudge(vec2(0, F32(ground_line + from) - 8.5), id),
    :press_here,
    :nudge(vec2(0, F32(to - from)), id),
    :release,
  ]

  for gesture in gestures { world.use_tool(gesture, tool, is_layering: true) }
}

// Clicks with a tool, `x` centimeters from a planter's left wall.
pub fn click(edit world: World, tool: Tool, id: PlanterId, x: Outlet) {
  for gesture in [Gesture.leave, :nudge(vec2(F32(x - 18), 0), id), :press_here, :release] {
    world.use_tool(gesture, tool)
  }
}

pub fn report_of(world: World) -> Report { world.report(Settings {}) }

pub fn cards_of(world: World) -> List<Card> { report_of(world).cards }

// The notebook's rows for this season.
pub fn rows_of(world: World) -> List<Entry> { results.entries(1, report_of(world).outcomes) }

pub fn titles(world: World) -> List<Text> { cards_of(world).map(one => one.title) }

// Leaves the season alone until this time. At the usual speed, each hour takes a second.
pub fn play_until(edit world: World, time: Int, ration: Ration = 450) {
  while world.garden.time < time {
    steps = min(time - world.garden.time, steps_per_hour)
    world.advance(Settings { ration }, F32(steps) / steps_per_hour)
  }
}

// Replants, and leaves the season alone to its end.
pub fn whole_season(edit world: World, ration: Ration = 450) -> List<Outcome> {
  world.obey(:replant)
  rest_of_season(edit world, ration)
}

pub fn rest_of_season(edit world: World, ration: Ration = 450) -> List<Outcome> {
  while not world.garden.is_over() { world.advance(Settings { speed: :fastest, ration }, 0.5) }
  report_of(world).outcomes
}

pub fn days(outcomes: [Outcome], places: Int = 1) -> List<F64> {
  outcomes.map(one => one.healthy_days.round_to(places))
}

// Which rows are marked "Changed".
pub fn marks(world: World) -> List<Bool> { rows_of(world).map(row => row.is_changed) }

// A short season, in which the dripper floods the clay and the other two are left dry.
pub fn short_season() -> World {
  var world = World.new(:three_soils)
  for id in 1..=2 { world.obey(:water_by(id, :hand)) }
  world
}

// All three have the third gardener's soils, and each is watered in its own way.
pub fn three_of_mulched_loam() -> World {
  var world = World.new(:three_gardeners)
  for id in 0..2 { world.obey(:copy_planter(2, id)) }
  expect world.garden.designs().all(design => design.method == :pot)
  for (id, method) in [(0, Method.can), (1, :drip)] { world.obey(:water_by(id, method)) }
  world
}
