// All that a gardener can do to a world, for tests that generate her sessions.
import shading { vec2 }
import ../../controls { Pointer, Settings, Tool }
import ../../rules/design { Method, Outlet }
import ../../rules/experiments { Experiment }
import ../../rules/garden { PlanterId }
import ../../world { World }
import ./worlds { click }

// A `stroke` goes through up to three places on the stage. The last five are the pieces of a drag,
// which other deeds can come between.
pub type Deed =
  | begin(Experiment)
  | replant
  | water_by(PlanterId, Method)
  | toggle_reuse(PlanterId)
  | copy_planter(PlanterId, PlanterId)
  | copy_row(Experiment, PlanterId, PlanterId)
  | undo
  | redo
  | hang(PlanterId, Outlet)
  | bury(PlanterId, Outlet)
  | stroke(Tool, is_layering: Bool, [(u8, u8); 3])
  | pick_up(Tool)
  | toggle_layer
  | press(u8, u8)
  | drag(u8, u8)
  | release

// One that leaves no drag under way, and so makes one edit at most.
pub type WholeDeed = Deed
  where it is not :pick_up(_) | :toggle_layer | :press(_, _) | :drag(_, _) | :release

// One that moves a dripper or a pot, or has to leave them where they were.
pub type Fitting = Deed
  where it is :begin(_) | :replant | :water_by(_, _) | :hang(_, _) | :bury(_, _)

// `settings` has the tool that the pieces of a drag use.
pub fn perform(edit world: World, edit settings: Settings, deed: Deed) {
  match deed {
    :begin(experiment) => world.obey(:begin(experiment))
    :replant => world.obey(:replant)
    :water_by(id, method) => world.obey(:water_by(id, method))
    :toggle_reuse(id) => world.obey(:toggle_reuse(id))
    :copy_planter(from, to) => world.obey(:copy_planter(from, to))
    :copy_row(experiment, from, to) => world.obey(:copy_row(experiment.arrangements()[from], to))
    :undo => world.obey(:undo)
    :redo => world.obey(:redo)
    :hang(id, x) => click(edit world, :drip, id, x)
    :bury(id, x) => click(edit world, :pot, id, x)
    :stroke(tool, is_layering, places) => stroke(edit world, tool, is_layering, places)
    :pick_up(tool) => settings.tool = tool
    :toggle_layer => settings.is_layering = not settings.is_layering
    :press(x, y) => world.use_tool(:press(anywhere(x, y)), settings.tool, settings.is_layering)
    :drag(x, y) => world.use_tool(:move(anywhere(x, y)), settings.tool)
    :release => world.use_tool(:release, settings.tool)
  }
}

fn stroke(edit world: World, tool: Tool, is_layering: Bool, places: [(u8, u8)]) {
  for k, (x, y) in places {
    pointer = among_planters(x, y)
    world.use_tool(if k == 0 { :press(pointer) } else { :move(pointer) }, tool, is_layering)
    world.advance(Settings { tool, speed: :paused }, 0.02)
  }

  world.use_tool(:release, tool, is_layering)
}

fn among_planters(x: u8, y: u8) -> Pointer {
  Pointer { uv: vec2(F32(x % 32 + 8) / 40, F32(y % 16 + 12) / 28), aspect: 2 }
}

// A pointer that's held can be dragged well outside the picture.
fn anywhere(x: u8, y: u8) -> Pointer { Pointer { uv: vec2(F32(x), F32(y)) / 128 - 0.5, aspect: 2 } }
