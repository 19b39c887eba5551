// Where everything stands. Places are in centimeters with y running down, and the planters' rims
// are at y = 0. The stage has four bays of equal width: one for the barrel, and one for each
// planter.
import shading { Camera2d, Vec2, vec2 }
import ../rules/garden { PlanterId, planter_count }
import ../rules/grid

pub const bay_width: F32 = 48
pub const width: F32 = 4 * bay_width
pub const planter_size: Vec2 = vec2(grid.columns, grid.rows)
pub const bench_y: F32 = 35
pub const ground_y: F32 = 48
const top_y: F32 = -41
const bottom_y: F32 = 51

// The top left corner of a planter's inside.
pub fn corner_of(id: PlanterId) -> Vec2 {
  vec2(bay_width * (F32(id) + 1.5) - planter_size.x / 2, 0)
}

// The planter whose bay a place is in, and that place measured from the planter's corner.
pub fn planter_at(at: Vec2) -> (PlanterId, Vec2)? {
  id = try (at.x / bay_width - 1).floor().to_int(0, planter_count - 1)
  (id, at - corner_of(id))
}

// The view of the whole stage, in a window of this shape. Any room that's left over is sky.
pub fn camera(aspect: F32) -> Camera2d {
  height = max(bottom_y - top_y, width / aspect)
  size = vec2(height * aspect, height)
  Camera2d { top_left: vec2((width - size.x) / 2, bottom_y - height), size }
}

test "the whole stage is in view, however the window is shaped" {
  for aspect in [F32(0.5), 1.6, 2.0, 4.0] {
    view = camera(aspect)
    far_corner = view.top_left + view.size
    expect view.top_left.x <= 0.01 and view.top_left.y <= top_y
    expect far_corner.x >= width - 0.01 and far_corner.y.is_near(bottom_y, 0.01)
    expect (view.size.x / view.size.y).is_near(aspect, 0.001)
  }
}
