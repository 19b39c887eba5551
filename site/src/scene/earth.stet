// How each soil looks close up, from bone dry to waterlogged.
import shading { Rgb, Vec2, floor, noise, random, rgb, saturate, smoothstep, vec2 }
import ../rules/soil { Material }

pub const water_color: Rgb = rgb(0.07, 0.36, 0.62)

// The first water darkens soil the most, which gives a wet front its edge.
fn darkness(wetness: F32) -> F32 {
  smoothstep(0.05, 0.17, wetness) * 0.38 + smoothstep(0.1, 0.65, wetness) * 0.62
}

pub fn fine_soil(material: Material, at: Vec2, wetness: F32) -> Rgb {
  (grit, crumbs) = (noise(at * 5.3), noise(at.rotate(vec2(1.5, 0.9))))
  color = match material {
    :sand => sand(grit, darkness(wetness))
    :clay => clay(at, grit, wetness)
    else => loam(grit, crumbs, darkness(wetness))
  }

  // As the last of the air goes, water shows in the pores.
  flooded = smoothstep(0.7, 0.97, wetness)
  pores = smoothstep(0.45, 0.85, grit * 0.7 + (1 - crumbs) * 0.3)
  color.mix(water_color * (0.2 + pores * 0.3), flooded * (0.6 + pores * 0.35))
}

fn sand(grit: F32, darkness: F32) -> Rgb {
  rgb(0.8, 0.66, 0.39).mix(rgb(0.2, 0.125, 0.045), darkness) * (0.84 + grit * 0.32)
}

fn loam(grit: F32, crumbs: F32, darkness: F32) -> Rgb {
  color = rgb(0.4, 0.265, 0.15) * rgb(0.11, 0.085, 0.075).map(part => part.pow(darkness))
  flecks = smoothstep(0.86, 0.93, grit) * 0.9
  color * (0.68 + crumbs * 0.42 + grit * 0.22 + flecks)
}

// Clay is smooth and streaky, and is cracked while it's dry.
fn clay(at: Vec2, grit: F32, wetness: F32) -> Rgb {
  streaks = noise(vec2(at.x * 0.22, at.y * 1.5 + noise(at * 0.3) * 2))
  cracks = smoothstep(0.09, 0.01, nearest_stone(at * 0.3 + grit * 0.04).gap)
  color = rgb(0.66, 0.33, 0.19).mix(rgb(0.17, 0.042, 0.02), darkness(wetness.pow(1.6)))
  color * (0.84 + streaks * 0.24 + grit * 0.06)
    * (1 - cracks * smoothstep(0.6, 0.2, wetness) * 0.45)
}

// The plane is divided among stones that are about 1.0 apart. `gap` is how far a point is inside
// its stone's patch, and `shade` is a random number for that stone.
pub data Stone { center: Vec2, gap: F32, shade: F32 }

pub fn nearest_stone(at: Vec2) -> Stone {
  var center = at, shade: F32 = 0
  var nearest: F32 = 9, second: F32 = 9
  for k in 0..9 {
    square = at.map(floor) + vec2(F32(k % 3 - 1), F32(k / 3 - 1))
    seed = (square.x * 3 + square.y * 3001).to_int_clamped(-1_000_000, 1_000_000)
    candidate = square + vec2(random(seed), random(seed + 1)) * 0.7 + 0.15
    distance = (at - candidate).length()
    second = min(second, max(nearest, distance))
    if distance < nearest {
      (nearest, center, shade) = (distance, candidate, random(seed + 2))
    }
  }

  Stone { center, gap: min((second - nearest) * 0.6, 0.68 - nearest), shade }
}

// `at` is in the stones' own units. Water first wets the stones, and then fills the gaps.
pub fn gravel(stone: Stone, at: Vec2, wetness: F32, seconds: F32) -> Rgb {
  tint = rgb(0.42, 0.45, 0.47).mix(rgb(0.66, 0.59, 0.5), shading.fract(stone.shade * 7))
  offset = at - stone.center
  rounded = 0.9 - offset.y * 0.7 - offset.x * 0.25 - smoothstep(0.25, 0, stone.gap) * 0.25
  wet = smoothstep(0.01, 0.1, wetness)
  glint = smoothstep(0.17, 0.05, (offset + vec2(0.1, 0.2)).length()) * wet * 0.3
  face = tint * ((0.6 + stone.shade * 0.6) * rounded) * shading.white.mix(rgb(0.42, 0.46, 0.5), wet)

  // Gravel drains until it's a tenth full, so any more than that is on its way down.
  trickle = smoothstep(0.5, 0.8, noise(vec2(at.x * 1.3, at.y * 0.35 - seconds * 2)))
  water = max(trickle * saturate((wetness - 0.1) * 600), smoothstep(0.15, 0.6, wetness))
  gaps = rgb(0.07, 0.06, 0.05).mix(rgb(0.015, 0.03, 0.045), wet).mix(water_color * 1.3, water)
  gaps.mix(face + glint, smoothstep(0.02, 0.11, stone.gap))
}
