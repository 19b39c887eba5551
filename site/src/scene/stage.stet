// Where everything stands. Places are in centimeters with y running down, and the planters' rims
// are at y = 0. The stage has four bays of equal width: one for the barrel, and one for each
// planter.
import shading { Camera2d, Vec2, vec2 }
import ../rules/garden { PlanterId, planter_count }
import ../rules/grid

pub const bay_width: F32 = 48
pub const width: F32 = 4 * bay_width
pub const planter_size: Vec2 = vec2(grid.columns, grid.rows)
pub const bench_y: F32 = 35
pub const ground_y: F32 = 48

// The top left corner of a planter's inside.
pub fn corner_of(id: PlanterId) -> Vec2 {
  vec2(bay_width * (F32(id) + 1.5) - planter_size.x / 2, 0)
}

// The planter whose bay a place is in, and that place measured from the planter's corner.
pub fn planter_at(at: Vec2) -> (PlanterId, Vec2)? {
  id = try (at.x / bay_width - 1).floor().to_int(0, planter_count - 1)
  (id, at - corner_of(id))
}

// A part of the stage that has to be in view.
pub data Framing { center_x: F32, width: F32, top_y: F32, bottom_y: F32 }
pub Framing is vector

// The whole stage, or a close-up of one planter.
pub fn Framing.of(focus: PlanterId?) -> Framing {
  id = focus else return Framing { center_x: width / 2, width, top_y: -41, bottom_y: 51 }
  Framing { center_x: corner_of(id).x + planter_size.x / 2, width: 43, top_y: -13, bottom_y: 39 }
}

// The view in a window of this shape. Any height that's left over is sky.
pub fn Framing.camera(self, aspect: F32) -> Camera2d {
  height = max(@bottom_y - @top_y, @width / aspect)
  size = vec2(height * aspect, height)
  Camera2d { top_left: vec2(@center_x - size.x / 2, @bottom_y - height), size }
}

fn shows(view: Camera2d, from: Vec2, to: Vec2) -> Bool {
  (before, after) = (from - view.top_left, view.top_left + view.size - to)
  min(min(before.x, before.y), min(after.x, after.y)) > -0.01
}

test "what's framed is in view and unstretched, however the window is shaped" {
  for aspect in [F32(0.5), 1.6, 2.0, 4.0] {
    (whole, close) = (Framing.of(none).camera(aspect), Framing.of(2).camera(aspect))
    expect shows(whole, vec2(0, -40), vec2(width, ground_y))
    expect shows(close, corner_of(2), corner_of(2) + planter_size)
    expect close.size.y < whole.size.y * 0.6
    expect (whole.size.x / whole.size.y).is_near(aspect, 0.001)
  }
}
