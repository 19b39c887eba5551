// The small things that plants, hoses and drops are built from. They share one shader, so that a
// whole list of them is drawn in order by a single call.
import gpu
import graphics { RenderPass }
import shading { Quad, Rgb, Rgba, Vec2, exp, rgb, saturate, smoothstep, vec2 }
import ./light { Light }
import ./outlines

pub type Kind = rod | leaf | fruit | flower | glow

// A shape runs from one point to another, which are the same for a round one.
pub data Shape { kind: Kind, from: Vec2, to: Vec2, radius: F32, color: Rgba }

pub fn rod(from: Vec2, to: Vec2, radius: F32, color: Rgba) -> Shape {
  Shape { kind: :rod, from, to, radius, color }
}

pub fn leaf(base: Vec2, tip: Vec2, radius: F32, color: Rgb) -> Shape {
  Shape { kind: :leaf, from: base, to: tip, radius, color: color.opaque() }
}

pub fn round(kind: Kind, center: Vec2, radius: F32, color: Rgba) -> Shape {
  Shape { kind, from: center, to: center + vec2(0.001, 0), radius, color }
}

// Joins points with rods.
pub fn add_path(edit shapes: List<Shape>, points: [Vec2], radius: F32, color: Rgba) {
  for k in 1..points.size { shapes.push(rod(points[k - 1], points[k], radius, color)) }
}

pub fn draw(edit pass: RenderPass, shapes: [Shape], light: Light) {
  if shapes.is_empty() { return }
  pass.draw_quads(
    gpu.Buffer.of(shapes),
    :alpha,
    shape => Quad.stroke(shape.from, shape.to, shape.radius + light.pixel),
    (pixel, shape) => shape.color_at(pixel.position_2d(), light),
  )
}

fn Shape.color_at(self, at: Vec2, light: Light) -> Rgba {
  offset = (at - @from) / @radius
  if @kind == :glow {
    falloff = exp(-offset.length() * 4) * saturate(1 - offset.length())
    return @color.rgb().with_alpha(saturate(@color.a * falloff))
  }

  surface = match @kind {
    :leaf => @leaf_at(at, light)
    :fruit => @fruit_at(offset, light)
    :flower => @flower_at(offset, light)
    else => @rod_at(at, light)
  }

  light.shade(surface.rgb(), at).with_alpha(surface.a * @color.a)
}

// A rod that's thinner than a pixel is drawn fainter instead.
fn Shape.rod_at(self, at: Vec2, light: Light) -> Rgba {
  radius = max(@radius, light.pixel * 0.5)
  from_axis = at - @from.mix(@to, outlines.along(at, @from, @to))
  lit = 1 - (from_axis.x + from_axis.y) / radius * 0.2
  (@color.rgb() * lit).with_alpha(light.cover(from_axis.length() - radius) * @radius / radius)
}

// A leaf is widest near its base, and has a toothed edge, a midrib and slanting veins.
fn Shape.leaf_at(self, at: Vec2, light: Light) -> Rgba {
  axis = @to - @from
  along = outlines.along(at, @from, @to)
  across = (at - @from).dot(axis.normalize_or_zero().perpendicular())
  teeth = 1 - shading.fract(-along * 4.5) * 0.2
  width = @radius * max((along.pow(0.75) * 3.1416).sin(), 0) * teeth
  veins = smoothstep(0.8, 1, ((along - across.abs() / @radius * 0.22) * 28).cos()) * 0.12
  midrib = smoothstep(0.13, 0, across.abs() / @radius) * 0.35
  fold: F32 = if across * axis.x < 0 { 1.12 } else { 0.8 }
  coverage = light.cover(across.abs() - width) * smoothstep(0, light.pixel * 0.5, width)
  (@color.rgb() * (fold * (0.85 + along * 0.3) + veins + midrib)).with_alpha(coverage)
}

fn Shape.fruit_at(self, offset: Vec2, light: Light) -> Rgba {
  from_shine = (offset + vec2(0.35, 0.4)).length()
  color = @color.rgb() * (1.2 - from_shine * 0.55) + smoothstep(0.3, 0.05, from_shine) * 0.45
  color.with_alpha(light.cover((offset.length() - 1) * @radius))
}

fn Shape.flower_at(self, offset: Vec2, light: Light) -> Rgba {
  petals = 0.68 + (offset.y.atan2(offset.x + 0.0001) * 5 + @from.x).cos() * 0.32
  color = @color.rgb().mix(rgb(0.8, 0.35, 0.02), smoothstep(0.35, 0.2, offset.length()))
  color.with_alpha(light.cover((offset.length() - petals) * @radius))
}
