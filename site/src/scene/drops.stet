// Water on its way into a planter or out of it. These only show what the books have recorded, and
// carry no water themselves.
import shading { Rgb, Vec2, fract, mix, random, rgb, saturate, vec2, white }
import ../rules/bed { Bed }
import ../rules/grid { columns, place_of, rows }
import ../rules/surface
import ../rules/units { cell_height }
import ./bench
import ./shapes { Shape }

pub const color: Rgb = rgb(0.25, 0.62, 1)

// Where a drop that falls at `x` on the stage would stop.
pub fn surface_y(bed: Bed, corner: Vec2, x: F32) -> F32 {
  corner.y + surface.depth_of_surface(bed, (x - corner.x).to_int_clamped(0, columns - 1))
}

// A drop swells at `from`, and then falls, as `progress` goes from 0.0 to 1.0.
pub fn falling(from: Vec2, landing_y: F32, progress: F32, radius: F32) -> Shape {
  fall = saturate(progress * 2 - 1).powi(2)
  at = vec2(from.x, mix(from.y, landing_y, fall))
  size = radius * (0.3 + saturate(progress * 2) * 0.7)
  shapes.rod(at - vec2(0, fall * 0.5 + 0.01), at, size, color.opaque())
}

// Drips fall into the bowl from wherever the floor is wet enough. `rate` runs from 0.0 to 1.0.
pub fn draining(bed: Bed, corner: Vec2, bowl_level: F32, rate: F32, seconds: F32) -> List<Shape> {
  var drips = List<Shape>()
  for column in 0..columns {
    cell = bed.cells[place_of(column, rows - 1)]
    if cell.water == 0 or cell.suction > 2 * cell_height { continue }

    beat = seconds * (1.1 + random(column) * 0.7) + random(column + 99)
    if random(column * 1000 + beat.to_int_clamped(0, 1 << 40)) >= rate { continue }
    from = vec2(corner.x + F32(column) + 0.5, bench.underside_y + 0.1)
    landing_y = min(bowl_level, bench.bowl_floor_y(from.x - corner.x))
    drips.push(falling(from, landing_y, fract(beat), 0.2))
  }

  drips
}

// Wisps rise from wherever the surface is damp. `rate` runs from 0.0 to 1.0.
pub fn vapor(bed: Bed, corner: Vec2, rate: F32, seconds: F32) -> List<Shape> {
  var wisps = List<Shape>()
  for column in 1..columns by 3 {
    ground = surface.ground_row(bed, column)
    if ground == rows { continue }
    top = bed.cells[place_of(column, ground)]
    if not top.material.is_soil() { continue }

    life = fract(seconds * 0.3 + random(column))
    alpha = rate * saturate(top.wetness() * 2.5) * life * (1 - life) * 2.4
    if alpha < 0.02 { continue }
    points = List.filled_by(7, k => {
      height = life * 8 + F32(k) * 0.55
      corner + vec2(F32(column) + (height * 1.3 + F32(column)).sin() * 0.55, F32(ground) - height)
    })

    shapes.add_path(edit wisps, points, 0.11, white.with_alpha(alpha * 0.7))
  }

  wisps
}
