// The rain barrel, which has a window down its front so that its level can be seen.
import graphics { RenderPass }
import shading {
  Rgb, Rgba, Vec2, floor, fract, mix, noise, rgb, smoothstep, transparent, vec2, white,
}
import ./earth { water_color }
import ./light { Light }
import ./outlines
import ./props { over }
import ./stage

const half_height: F32 = 21
const center: Vec2 = vec2(stage.bay_width / 2 - 1, stage.ground_y - half_height)
const window_half_size: Vec2 = vec2(4.2, 17)

// Where a hose joins the tap.
pub const tap: Vec2 = vec2(center.x + 18.5, stage.ground_y - 5)

// `fullness` runs from 0.0 to 1.0.
pub fn draw(edit pass: RenderPass, fullness: F32, light: Light) {
  props.draw(edit pass, center, vec2(44, 46), light, point => {
    shadow = smoothstep(2, -1, outlines.ellipse(point - vec2(1, half_height), vec2(17, 1.2)) * 4)
    painted = over(
      over(transparent, shading.black, shadow * 0.5),
      brass(point),
      light.cover(tap_outline(point)),
    )
    with_window(with_cask(painted, point, light), point, fullness, light)
  })
}

fn tap_outline(point: Vec2) -> F32 {
  end = tap - center
  pipe = outlines.rod(point, end - vec2(7, 0), end, 0.75, 0.65)
  stem = outlines.rod(point, end - vec2(2.2, 0), end - vec2(2.2, 2), 0.45, 0.3)
  handle = outlines.rod(point, end - vec2(3.4, 2.1), end - vec2(1, 2.1), 0.35, 0.35)
  min(pipe, min(stem, handle))
}

fn brass(point: Vec2) -> Rgb {
  rgb(0.7, 0.45, 0.1) * (0.9 - (point.y * 2.2 + 1).sin() * 0.3)
}

fn with_cask(below: Rgba, point: Vec2, light: Light) -> Rgba {
  half_width = 16.5 - (point.y / half_height).powi(2) * 3
  across = shading.clamp(point.x / half_width, -1, 1)
  roundness = 0.3 + max(1 - (across + 0.25).powi(2) * 0.62, 0).powi(2) * 0.85

  // The staves crowd together toward the sides, as they turn away.
  stave = across.asin() * 3.6 + 0.5
  grain = noise(vec2(stave * 9, point.y * 0.12 + floor(stave) * 7))
  seam = smoothstep(0.43, 0.5, (fract(stave) - 0.5).abs())
  wood = rgb(0.36, 0.17, 0.06) * (0.7 + noise(vec2(floor(stave) * 3.7, 0)) * 0.35 + grain * 0.3)

  from_hoop = ((point.y.abs() - 13.7).abs() - 5.2).abs()
  iron = rgb(0.1, 0.11, 0.12) * (1 + smoothstep(0.5, 1, from_hoop) * 0.8)
  cask = (wood * (1 - seam * 0.7)).mix(iron, light.cover(from_hoop - 1)) * roundness
  outline = max(point.x.abs() - half_width, point.y.abs() - half_height)
  lid = outlines.box(point + vec2(0, half_height), vec2(14.3, 0.8), 0.5)
  over(over(below, cask, light.cover(outline)), rgb(0.3, 0.15, 0.06) * roundness, light.cover(lid))
}

// The window has a mark for each two liters.
fn with_window(below: Rgba, point: Vec2, fullness: F32, light: Light) -> Rgba {
  outline = outlines.box(point, window_half_size, 1.2)
  reach = window_half_size.y - 0.8
  ripple = (point.x * 1.1 + light.seconds * 2).sin() * 0.08
  depth = point.y - mix(reach, -reach, fullness) - ripple - smoothstep(0.004, 0, fullness) * 2
  shimmer = noise(vec2(point.x * 0.5, point.y * 0.3 + light.seconds * 0.4))
  water = (water_color * (0.55 + shading.exp(-max(depth, 0) / 9) * 0.6 + shimmer * 0.25)).mix(
    rgb(0.7, 0.9, 1),
    smoothstep(0.5, 0, depth),
  )

  from_mark = (fract(point.y / reach * 6 + 0.5) - 0.5).abs() * reach / 6
  mark = light.cover(max(from_mark - 0.08, 2.2 - point.x))
  shine = smoothstep(0.7, 0.2, (point.x + 2.6).abs()) * 0.1
  glass = rgb(0.03, 0.025, 0.02).mix(water, light.cover(-depth)).mix(white, mark * 0.6 + shine)
  over(over(below, brass(point * 0.1), light.cover(outline - 0.55)), glass, light.cover(outline))
}
