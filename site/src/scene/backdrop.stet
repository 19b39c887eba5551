// All that's behind the bench: the sky, far hills, a fence and the ground.
import shading { Rgb, Vec2, exp, floor, fract, noise, random, rgb, smoothstep, vec2 }
import ./light { Light }
import ./stage { ground_y }

const fence_y: F32 = 9
const plank_width: F32 = 7.3

pub fn color_at(at: Vec2, light: Light) -> Rgb {
  if at.y > ground_y - 2.5 { return paving(at, light) }

  // Each plank has a rounded top.
  across = fract(at.x / plank_width) * 2 - 1
  above_fence = fence_y + across.powi(4) * 1.2 + across * across * 0.6 - at.y
  if above_fence < -1 { return fence(at, light) }
  shrubs(at, distance(at, light), light).mix(fence(at, light), light.cover(above_fence))
}

// Two rows of round bushes stand behind the fence.
fn shrubs(at: Vec2, behind: Rgb, light: Light) -> Rgb {
  if at.y < -8 { return behind }

  var color = behind
  leaves = noise(at.rotate(vec2(0.7, 0.5)))
  for row in 0..2 {
    x = at.x + F32(row) * 57
    top = 7 + F32(row) * 4.5 - noise(vec2(x * 0.045, 3)) * 10 - (x * 0.31).sin().abs() * 2 - leaves
    green = rgb(0.17, 0.32, 0.13).mix(rgb(0.06, 0.18, 0.07), F32(row))
    sunlit = 0.75 + exp(min(top - at.y, 0) / 3) * 0.45 + smoothstep(0.5, 0.8, leaves) * 0.14
    color = color.mix(green * light.outdoors() * sunlit, light.cover(top - at.y))
  }

  color
}

// Each ridge is hazier than the one in front of it.
fn distance(at: Vec2, light: Light) -> Rgb {
  haze = horizon(light)
  far_ridge = -3 - noise(vec2(at.x * 0.018, 7)) * 13 - noise(vec2(at.x * 0.07, 1)) * 2.5
  near_ridge = 4 - noise(vec2(at.x * 0.025, 21)) * 11 - noise(vec2(at.x * 0.5, 4)).powi(2) * 1.1
  sky(at, light)
    .mix(haze.mix(rgb(0.2, 0.36, 0.52) * light.outdoors(), 0.55), light.cover(far_ridge - at.y))
    .mix(haze.mix(rgb(0.17, 0.33, 0.2) * light.outdoors(), 0.68), light.cover(near_ridge - at.y))
}

fn horizon(light: Light) -> Rgb {
  rgb(0.86, 0.88, 0.8).mix(rgb(1, 0.55, 0.28), light.dusk).mix(rgb(0.04, 0.06, 0.14), light.night)
}

fn sky(at: Vec2, light: Light) -> Rgb {
  zenith = rgb(0.27, 0.53, 0.8)
    .mix(rgb(0.27, 0.28, 0.52), light.dusk)
    .mix(rgb(0.006, 0.012, 0.05), light.night)
  clear = zenith.mix(horizon(light), exp(min(at.y + 4, 0) / 24))

  from_sun = (at - light.sun_at).length()
  sun = rgb(1, 0.8, 0.45) * (exp(-from_sun / 11) * 0.55 + smoothstep(3.5, 3, from_sun))
  lit = clear + sun * (1 - light.night) + rgb(0.8, 0.85, 1) * (stars(at, light) * light.night)
  lit.mix(light.outdoors().mix(horizon(light), 0.3), cloud(at, light.seconds) * 0.8)
}

fn cloud(at: Vec2, seconds: F32) -> F32 {
  drifted = vec2(at.x * 0.022 - seconds * 0.012, at.y * 0.085)
  billows = noise(drifted) * 0.62 + noise(drifted * 2.7) * 0.26 + noise(drifted * 7.3) * 0.12
  smoothstep(0.56, 0.74, billows) * smoothstep(-6, -20, at.y)
}

// Each square of the sky has one star, and most of them are faint.
fn stars(at: Vec2, light: Light) -> F32 {
  square = (at / 5).map(floor)
  seed = (square.x * 7 + square.y * 1013).to_int_clamped(-1_000_000, 1_000_000)
  star = (square + vec2(random(seed), random(seed + 1)) * 0.8 + 0.1) * 5
  twinkle = 0.75 + (light.seconds * 2 + star.x).sin() * 0.25
  smoothstep(0.28, 0, (at - star).length()) * random(seed + 2).powi(3) * twinkle
}

// The fence is a quiet color, so that both dark soil and pale soil stand out from it.
fn fence(at: Vec2, light: Light) -> Rgb {
  plank = floor(at.x / plank_width)
  seam = smoothstep(0.46, 0.5, (fract(at.x / plank_width) - 0.5).abs())
  grain = noise(vec2(at.x * 1.6 + noise(at * 0.12) * 2, at.y * 0.06 + plank * 9))
  paint = 0.82 + noise(vec2(plank * 5.7, 0)) * 0.2 + grain * 0.14
  gloom = 1 - smoothstep(fence_y, ground_y + 6, at.y) * 0.68
  color = rgb(0.2, 0.33, 0.32) * (paint * gloom * (1 - seam * 0.55))
  (color * light.outdoors()).mix(light.shade(color, at), 0.16)
}

// Flagstones, which are seen from so low that they're thin strips.
fn paving(at: Vec2, light: Light) -> Rgb {
  depth = (at.y - ground_y + 2.5) / 2.2
  course = floor(depth)
  along = (at.x - stage.width / 2) / (17 + depth * 1.2) + course * 0.4
  joint = max(smoothstep(0.14, 0, fract(depth)), smoothstep(0.018, 0, fract(along)))
  stone = 0.75 + noise(vec2(floor(along) * 3.3, course * 5.1)) * 0.3 + noise(at * 1.3) * 0.12
  shadow = 0.3 + smoothstep(0, 2.2, depth) * 0.7
  light.shade(rgb(0.27, 0.23, 0.18) * (stone * shadow * (1 - joint * 0.5)), at)
}
