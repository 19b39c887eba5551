// What a person can set, and what they can ask the world to do.
import shading { Vec2 }
import ./rules/design { Method }
import ./rules/experiments { Arrangement, Experiment }
import ./rules/garden { PlanterId }
import ./rules/soil { Material }
import ./rules/watering { Ration, usual_ration }

// At normal speed a day takes 24 seconds.
pub table Speed | label: Str | steps_per_second: F32 {
  paused        | "Pause"    | 0
  normal        | "1×"       | 60
  fast          | "4×"       | 240
  fastest       | "12×"      | 720
}

// The tools that have a `material` paint with it.
pub table Tool | label: Str | material: Material? | hint: Str {
  can          | "Can"      | none                | "Press and hold on a planter to water it."
  drip         | "Drip"     | none                | "Click a planter to hang a dripper there."
  pot          | "Pot"      | none                | "Click a planter to bury a clay pot there."
  clay         | "Clay"     | :clay               | "Drag to lay clay, which is slow and holds on hard."
  loam         | "Loam"     | :loam               | "Drag to lay loam, which wicks water every way."
  sand         | "Sand"     | :sand               | "Drag to lay sand, which is quick once it's wet."
  gravel       | "Gravel"   | :gravel             | "Drag to lay gravel, which hardly pulls at all."
  dig          | "Dig"      | :air                | "Drag to dig a hollow for water to stand in."
  look         | "Look"     | none                | "Touch or point at soil to read it."
}

// The soil that a tool lays in layers, if it does.
pub fn Tool.layer_material(self, is_layering: Bool) -> Material? {
  if is_layering and self != :dig { @material } else { none }
}

// `focus` is the planter that's seen close up. The lens colors soil by how it suits a root.
pub data Settings {
  speed: Speed = :normal,
  ration: Ration = usual_ration,
  tool: Tool = :can,
  is_layering: Bool = false,
  focus: PlanterId? = none,
  has_lens: Bool = false,
}

pub fn Settings.hint(self) -> Text {
  material = @tool.layer_material(@is_layering) else return @tool.hint
  "Drag up or down to lay a level layer of {material.name}."
}

// `uv` runs from (0, 0) to (1, 1) across the picture, whose width over its height is `aspect`.
pub data Pointer { uv: Vec2, aspect: F32 }

// What a button, a menu or a shortcut asks for, whichever tool is in hand. `replant` starts a new
// season with a full barrel, and keeps the planters as they're arranged.
pub type Order =
  | begin(Experiment)
  | replant
  | water_by(PlanterId, Method)
  | toggle_reuse(PlanterId)
  | copy_planter(from: PlanterId, to: PlanterId)
  | copy_row(Arrangement, to: PlanterId)
  | undo
  | redo

// What the hand does with its tool. The keys send `press_here`, and `nudge` in centimeters.
pub type Gesture =
  | press(Pointer)
  | move(Pointer)
  | nudge(offset: Vec2, focus: PlanterId?)
  | press_here
  | release
  | drop_layer
  | leave
