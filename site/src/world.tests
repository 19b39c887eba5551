import shading { vec2 }
import ./controls { Pointer }
import ./rules/design { Method }
import ./rules/garden { PlanterId }

type Move =
  | pick_up(Tool)
  | press(u8, u8)
  | drag(u8, u8)
  | release
  | water_by(PlanterId, Method)
  | replant

// A pointer that's held can be dragged well outside the picture.
fn pointer(x: u8, y: u8) -> Pointer { Pointer { uv: vec2(F32(x), F32(y)) / 128 - 0.5, aspect: 2 } }

test "no way of using the tools upsets the books that the page shows" (
  experiment: Experiment,
  moves: List<Move>,
) {
  var world = World.new(experiment), settings = Settings {}
  for move in moves {
    match move {
      :pick_up(tool) => settings.tool = tool
      :press(x, y) => world.obey(:press(pointer(x, y)), settings.tool)
      :drag(x, y) => world.obey(:move(pointer(x, y)), settings.tool)
      :release => world.obey(:release, settings.tool)
      :water_by(id, method) => world.obey(:water_by(id, method), settings.tool)
      :replant => world.obey(:replant, settings.tool)
    }

    world.advance(settings, 0.02)
  }

  report = world.report(settings.tool)
  expect report.ledger.in_barrel + report.standings.sum(one => one.account.total()) == 24_000
}

test "a can that's held too long empties the planter's share, and the page says so" {
  set_time_limit(2m)
  var world = World.new(:three_soils)
  world.obey(:press(Pointer { uv: vec2(0.875, 0.2), aspect: 2 }), :can)
  world.advance(Settings {}, 0.05)
  expect world.report(:can).remark is none
  for _ in 0..600 { world.advance(Settings {}, 0.05) }
  expect world.report(:can).remark == "This planter has had all of its share."
  expect world.report(:can).standings[2].account.total() == 8000
}
