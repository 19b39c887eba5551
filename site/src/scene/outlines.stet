// How far a point is outside some simple shapes. Inside, the distance is negative.
import shading { Vec2, saturate }

// A rectangle around the origin, with rounded corners.
pub fn box(point: Vec2, half_size: Vec2, rounding: F32) -> F32 {
  past = point.abs() - half_size + rounding
  past.max(Vec2.zero()).length() + min(max(past.x, past.y), 0) - rounding
}

// How far along a line, from 0.0 to 1.0, its nearest point is.
pub fn along(point: Vec2, from: Vec2, to: Vec2) -> F32 {
  saturate((point - from).dot(to - from) / max((to - from).length_squared(), 0.000001))
}

// A line with round ends, whose radius changes evenly.
pub fn rod(point: Vec2, from: Vec2, to: Vec2, from_radius: F32, to_radius: F32) -> F32 {
  t = along(point, from, to)
  (point - from.mix(to, t)).length() - shading.mix(from_radius, to_radius, t)
}

// This is exact for a circle, and close enough near the edge of a plump ellipse.
pub fn ellipse(point: Vec2, radii: Vec2) -> F32 {
  ((point / radii).length() - 1) * min(radii.x, radii.y)
}
