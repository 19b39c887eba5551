// A drip line, which runs from the barrel's tap along the bench and over a planter's rim.
import shading { Rgba, Vec2, fract, rgba, vec2 }
import ../rules/planter { Planter }
import ./barrel
import ./drops
import ./shapes { Shape }
import ./stage

const hose_color: Rgba = rgba(0.03, 0.035, 0.04, 1)

fn nozzle(planter: Planter, corner: Vec2) -> Vec2 {
  corner + vec2(F32(planter.design.dripper_x), -0.6)
}

pub fn hose(planter: Planter, corner: Vec2) -> List<Shape> {
  (end, riser_x, run_y) = (nozzle(planter, corner), corner.x - 2.2, stage.bench_y + 3)
  corners = [
    barrel.tap,
    barrel.tap + vec2(4, 0),
    vec2(barrel.tap.x + 4, run_y),
    vec2(riser_x, run_y),
    vec2(riser_x, -2.6),
    vec2(end.x, -2.6),
    end,
  ]

  var list = List<Shape>()
  shapes.add_path(edit list, rounded(corners), 0.28, hose_color)
  list.push(shapes.rod(end - vec2(0, 0.6), end, 0.5, rgba(0.85, 0.25, 0.04, 1)))
  list
}

// Replaces each corner of a path with a short curve.
fn rounded(corners: [Vec2]) -> List<Vec2> {
  var points: List<Vec2> = [corners[0]]
  for k in 1..corners.size - 1 {
    bend = corners[k]
    entry = bend + (corners[k - 1] - bend).normalize_or_zero() * 1.5
    exit = bend + (corners[k + 1] - bend).normalize_or_zero() * 1.5
    for t in [F32(0), 0.33, 0.67, 1] { points.push(entry.mix(bend, t).mix(bend.mix(exit, t), t)) }
  }

  points + [corners[corners.size - 1]]
}

pub fn drip(planter: Planter, corner: Vec2, seconds: F32) -> Shape {
  from = nozzle(planter, corner) + vec2(0, 0.7)
  drops.falling(from, drops.surface_y(planter.bed, corner, from.x), fract(seconds * 1.6), 0.32)
}
