// The bench, the glass of each planter, and the bowl below that catches what drains.
import graphics { RenderPass }
import shading { Rgba, Vec2, mix, noise, rgb, smoothstep, transparent, vec2, white }
import ./earth { water_color }
import ./light { Light }
import ./outlines
import ./props { over }
import ./stage { bay_width, bench_y, ground_y, planter_size }

const top_thickness: F32 = 2.2
pub const underside_y: F32 = bench_y + top_thickness
const bowl_radii: Vec2 = vec2(18.5, 7.5)
const bowl_rim_y: F32 = ground_y - bowl_radii.y

pub fn draw(edit pass: RenderPass, light: Light) {
  half_height = (ground_y - bench_y) / 2
  center = vec2(bay_width * 2.5, bench_y + half_height)
  props.draw(edit pass, center, vec2(bay_width * 3 + 4, half_height * 2 + 1), light, point => {
    down = point.y + half_height
    top = outlines.box(vec2(point.x, down - top_thickness / 2), vec2(bay_width * 1.5 - 1, 1.1), 0.4)
    from_leg =
      min((point.x.abs() - bay_width / 2).abs(), (point.x.abs() - bay_width * 1.5 + 3.5).abs())
    legs = max(from_leg - 1.4, point.y.abs() - half_height)

    wood = rgb(0.5, 0.3, 0.13)
    leg_color = wood * (0.45 + noise(point * vec2(3, 0.15)) * 0.2) * smoothstep(0, 6, down)
    top_color =
      wood * (0.75 + noise(point * vec2(0.08, 3.5)) * 0.4 + smoothstep(0.5, 0, down) * 0.5)
    over(over(transparent, leg_color, light.cover(legs)), top_color, light.cover(top))
  })
}

// The far side of the glass, which shows above the soil.
pub fn draw_back_glass(edit pass: RenderPass, corner: Vec2, light: Light) {
  props.draw(edit pass, corner + planter_size / 2, planter_size, light, _ => {
    over(transparent, rgb(0.75, 0.9, 0.9), 0.25)
  })
}

pub fn draw_front_glass(edit pass: RenderPass, corner: Vec2, light: Light) {
  props.draw(edit pass, corner + planter_size / 2, planter_size + 3, light, point => {
    half = planter_size / 2
    pane = light.cover(outlines.box(point, half + 0.55, 0.4))
    walls = light.cover(half.x - point.x.abs()) * pane
    rim = light.cover(point.y + half.y + 0.25) * pane

    // Two slanting streaks are enough to say that there's glass.
    slant = point.x + point.y * 0.45
    streaks = smoothstep(2.2, 1.6, (slant + 15).abs()) + smoothstep(0.7, 0.3, (slant + 11).abs())
    fade = smoothstep(8, -half.y, point.y) * (1 - light.night * 0.7)
    glass = over(
      over(transparent, white, streaks * fade * 0.05 * pane),
      rgb(0.7, 0.95, 0.9),
      max(walls * 0.55, rim * 0.8),
    )
    with_mesh(glass, point - vec2(0, half.y + 0.5), light)
  })
}

// The planter's floor is a strip of zinc that's full of holes.
fn with_mesh(below: Rgba, point: Vec2, light: Light) -> Rgba {
  hole = light.cover(vec2(shading.fract(point.x) - 0.5, point.y).length() - 0.2)
  strip = outlines.box(point, vec2(planter_size.x / 2 + 0.7, 0.55), 0.2)
  over(below, rgb(0.42, 0.47, 0.48) * (1 - point.y * 0.5) * (1 - hole * 0.8), light.cover(strip))
}

// How far down the water is in a bowl. A bowl widens upward, so the first drops rise the fastest.
pub fn bowl_level(fullness: F32) -> F32 {
  mix(ground_y - 0.3, bowl_rim_y + 0.4, max(fullness, 0).sqrt())
}

// How far down the inside of a bowl is, at this distance from its planter's left wall.
pub fn bowl_floor_y(x: F32) -> F32 {
  across = (x - planter_size.x / 2) / bowl_radii.x
  bowl_rim_y + max(1 - across * across, 0).sqrt() * bowl_radii.y - 0.4
}

pub fn draw_bowl(edit pass: RenderPass, corner: Vec2, fullness: F32, light: Light) {
  center = vec2(corner.x + planter_size.x / 2, bowl_rim_y)
  level = bowl_level(fullness) - bowl_rim_y
  props.draw(edit pass, center, bowl_radii * 2 + 1, light, point => {
    outline = max(outlines.ellipse(point, bowl_radii), -point.y)
    depth = point.y - level
    water = (water_color * 0.9).mix(rgb(0.7, 0.9, 1), smoothstep(0.35, 0, depth))
    filled = over(transparent, water, light.cover(max(outline + 0.3, -depth)) * 0.9)
    edge = smoothstep(-0.4, -0.15, outline)
    over(filled, rgb(0.7, 0.95, 0.9), light.cover(outline) * (0.05 + edge * 0.33))
  })
}
