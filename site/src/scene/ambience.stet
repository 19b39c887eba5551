// Small signs of life: lamps and fireflies at night, and butterflies by day.
import shading { Vec2, mix, random, rgb, saturate, smoothstep, vec2 }
import ../rules/garden { planter_count }
import ../rules/plant { Plant }
import ./light { Light }
import ./shapes { Shape }
import ./stage
import ./tomato

const lamps_per_span = 8

// A string of lamps hangs from cane to cane, and goes on out of sight at both ends.
pub fn lamps(light: Light) -> List<Shape> {
  tops = List.filled_by(planter_count, id => stage.corner_of(id) + tomato.cane_top + vec2(0, 1))
  hooks = [vec2(-50, -58)] + tops + [vec2(stage.width + 90, -58)]
  var list = List<Shape>()
  for span in 1..hooks.size {
    points = List.filled_by(2 * lamps_per_span + 1, k => {
      t = F32(k) / (2 * lamps_per_span)
      hooks[span - 1].mix(hooks[span], t) + vec2(0, t * (1 - t) * 22)
    })

    shapes.add_path(edit list, points, 0.07, rgb(0.04, 0.05, 0.05).opaque())
    for k in 1..points.size by 2 { add_lamp(edit list, points[k] + vec2(0, 0.7), light) }
  }

  list
}

fn add_lamp(edit list: List<Shape>, at: Vec2, light: Light) {
  list.push(shapes.round(:fruit, at, 0.5, rgb(0.9, 0.85, 0.7).opaque()))
  if light.night == 0 { return }
  list.push(shapes.round(:glow, at, 8, rgb(1, 0.55, 0.18).with_alpha(light.night * 0.55)))
  list.push(shapes.round(:glow, at, 1.8, rgb(1, 0.92, 0.65).with_alpha(light.night * 4)))
}

pub fn fireflies(light: Light) -> List<Shape> {
  if light.night == 0 { return [] }
  List.filled_by(26, k => {
    home = vec2(random(k) * (stage.width + 40) - 20, random(k + 40) * 26 - 16)
    wander =
      vec2((light.seconds * 0.5 + F32(k)).sin() * 6, (light.seconds * 0.8 + F32(k) * 2).sin() * 2)
    blink = saturate((light.seconds * (1.5 + random(k + 80)) + F32(k)).sin())
    shapes.round(:glow, home + wander, 1.5, rgb(0.75, 1, 0.25).with_alpha(blink * light.night * 2))
  })
}

// A butterfly comes down to a plant that's in flower, and leaves one that's ailing.
pub fn butterfly(plant: Plant, corner: Vec2, light: Light) -> List<Shape> {
  interest = smoothstep(3.5, 5, plant.growth) * smoothstep(0.75, 0.98, plant.health)
  if interest == 0 or light.night > 0.9 { return [] }

  time = light.seconds + corner.x
  around = vec2((time * 0.6).sin() * 14, (time * 1.3).sin() * 4 + (time * 5).sin() * 0.7)
  at = corner
    + vec2(stage.planter_size.x / 2, mix(-110, -12 - plant.size() * 14, interest))
    + around
  facing: F32 = if (time * 0.6).cos() > 0 { 1 } else { -1 }
  flap = 0.25 + (time * 11).sin().abs() * 0.75
  alpha = 1 - light.night

  var list = List<Shape>()
  for (reach, color) in [
    (vec2(-1.4, -1.2), rgb(0.9, 0.3, 0.02)), (vec2(0.3, -2), rgb(1, 0.5, 0.03)),
  ] {
    tip = at + reach * vec2(facing, flap)
    list.push(
      shapes.rod(at.mix(tip, 0.5), tip, 0.35 + flap * 0.4, rgb(0.05, 0.03, 0.02).with_alpha(alpha))
    )
    list.push(shapes.rod(at.mix(tip, 0.45), tip, 0.22 + flap * 0.38, color.with_alpha(alpha)))
  }

  body = vec2(0.7 * facing, -0.15)
  list + [shapes.rod(at - body, at + body, 0.18, rgb(0.04, 0.03, 0.02).with_alpha(alpha))]
}
