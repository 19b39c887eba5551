// A watering can, and the water that falls from it.
import graphics { RenderPass }
import shading { Rgba, Vec2, direction, fract, random, rgb, smoothstep, transparent, vec2 }
import ../rules/bed { Bed }
import ../rules/spray { rose_reach }
import ./drops
import ./light { Light }
import ./outlines
import ./props { over }
import ./shapes { Shape }

// `spout` is the place on the stage that the water leaves from. `presence` fades the can in and
// out, and `tilt` tips it. Both run from 0.0 to 1.0. Without its rose, it pours a single stream.
pub data Can { spout: Vec2, presence: F32, tilt: F32, has_rose: Bool }

pub fn Can.draw(self, edit pass: RenderPass, light: Light) {
  if @presence < 0.01 { return }
  props.draw(edit pass, @spout, vec2(46, 40), light, offset => {
    paint(offset.rotate(direction(@tilt * 0.62)), @has_rose, light) * @presence
  })
}

// The can stands upright here, with the tip of its spout at the origin and its body to the right.
fn paint(point: Vec2, has_rose: Bool, light: Light) -> Rgba {
  enamel = rgb(0.75, 0.12, 0.06)
  handle = outlines.ellipse(point - vec2(16.3, 2.3), vec2(3.4, 3.6)).abs() - 0.32
  spout = outlines.rod(point, vec2(0.4, 0.3), vec2(9, 6), 0.4, 0.85)
  var painted = over(transparent, enamel * 0.7, light.cover(min(handle, spout)))

  on_body = point - vec2(12.4, 3.4)
  body = outlines.box(on_body, vec2(3.7 + on_body.y * 0.07, 4.4), 0.7)
  shine = smoothstep(1.4, 0, (on_body.x + 1.6).abs()) * 0.16
  band = light.cover((on_body.y.abs() - 3.3).abs() - 0.2)
  body_color = (enamel * (1 - on_body.x * 0.09) + shine).mix(rgb(0.9, 0.8, 0.6), band)
  painted = over(painted, body_color, light.cover(body))
  if not has_rose { return painted }

  on_rose = point.rotate(direction(-0.6))
  rose = max(on_rose.y.abs() - 1.7 + on_rose.x * 0.75, (on_rose.x - 0.7).abs() - 0.9)
  over(painted, rgb(0.8, 0.58, 0.18) * (1 - on_rose.y * 0.2), light.cover(rose))
}

// The drops fan out from the spout, and stop where they meet the soil or a puddle.
pub fn Can.stream(self, bed: Bed, corner: Vec2, seconds: F32) -> List<Shape> {
  strength = smoothstep(0.6, 0.9, @tilt) * @presence
  if strength == 0 { return [] }

  reach: F32 = if @has_rose { rose_reach } else { 0.25 }
  List.filled_by(70, k => {
    across = F32(k % 10) / 4.5 - 1
    landing_x = @spout.x + across * reach
    landing = vec2(landing_x, drops.surface_y(bed, corner, landing_x))
    progress = fract(seconds * 2.6 + random(k))
    from = along_arc(@spout + vec2(across * reach * 0.25, 0.2), landing, progress)
    to = along_arc(@spout + vec2(across * reach * 0.25, 0.2), landing, min(progress + 0.1, 1))
    shapes.rod(from, to, 0.1, drops.color.with_alpha(strength * 0.85))
  })
}

fn along_arc(start: Vec2, end: Vec2, progress: F32) -> Vec2 {
  start + (end - start) * vec2(progress, progress * (0.4 + progress * 0.6))
}
