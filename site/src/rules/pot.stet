// The shape of a buried clay pot. Its wall is cells of terracotta and its inside is cells of air,
// so it needs no rules of its own: dry soil draws water through the wall, and wet soil hardly does.
import shading { Vec2, vec2 }
import ./grid { Place }
import ./soil { Material }

pub const rim_y: F32 = 2
pub const neck_radius: F32 = 2
pub const belly_y: F32 = 12.5
pub const belly_radii: Vec2 = vec2(4.8, 5.8)

// Roughly how far a point is outside a pot whose middle is at x = 0. The neck has no end.
pub fn distance(point: Vec2) -> F32 {
  belly = ((point - vec2(0, belly_y)) / belly_radii).length() * belly_radii.x - belly_radii.x
  neck = max(point.x.abs() - neck_radius, point.y - belly_y)
  min(belly, neck)
}

// What a pot whose middle is at `x` puts in this place, if it reaches that far.
pub fn material_at(x: Int, place: Place) -> Material? {
  point = grid.center_of(place) - vec2(F32(x), 0)
  if point.y < rim_y or distance(point) > 0 { return none }

  sides = [vec2(-1, 0), vec2(1, 0), vec2(0, -1), vec2(0, 1)]
  if sides.any(side => distance(point + side) > 0) { :terracotta } else { :air }
}
