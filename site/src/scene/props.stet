// Draws things that there are only a few of, each by a shader of its own.
import gpu
import graphics { RenderPass }
import shading { Quad, Rgb, Rgba, Vec2 }
import ./light { Light }

// Draws a prop that fits in a rectangle around `center`. `paint` is given a point's offset from
// there, and returns what `over` has built up.
pub inline fn draw(
  edit pass: RenderPass,
  center: Vec2,
  size: Vec2,
  light: Light,
  paint: pure fn(Vec2) -> Rgba,
) {
  pass.draw_quads(
    gpu.Buffer.of([center]),
    :premultiplied,
    middle => Quad.rectangle(middle, size, 0),
    (pixel, middle) => {
      color = paint(pixel.position_2d() - middle)
      light.shade(color.rgb(), pixel.position_2d()).with_alpha(color.a)
    },
  )
}

// Lays a coat of color over what has been painted so far, which starts out transparent.
pub fn over(below: Rgba, color: Rgb, coverage: F32) -> Rgba { below.mix(color.opaque(), coverage) }
