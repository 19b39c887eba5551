// Shows the tool in the gardener's hand.
import graphics { RenderPass }
import math { tau }
import shading { Vec2, direction, exp, mix, vec2, white }
import ../controls { Settings, Tool }
import ../hand { Band, Hand, brush_radius, column_line }
import ../rules/design { Method, nearest_outlet }
import ../rules/garden { Garden, PlanterId }
import ../rules/pot
import ./can { Can }
import ./light { Light }
import ./shapes { Shape }
import ./stage

// It has a clock of its own, since the can pours even while the garden is paused.
pub type Cursor {
  tool: Tool = :can,
  target: (PlanterId, Vec2)? = none,
  band: Band? = none,
  can: Can = Can { spout: Vec2.zero(), presence: 0, tilt: 0, has_rose: true },
  seconds: F32 = 0,
}

pub fn Cursor.new() -> Cursor { Cursor {} }

pub fn Cursor.follow(edit self, hand: Hand, settings: Settings, garden: Garden, seconds: F32) {
  (@tool, @target, @band) = (settings.tool, hand.target(), hand.band_to_show(settings))
  @seconds += seconds
  var presence: F32 = 0, tilt: F32 = 0
  if @tool == :can and @target is some((id, point)) {
    // The can stays above the rim, so that it doesn't hide the soil.
    @can.spout = stage.corner_of(id) + vec2(shading.clamp(point.x, 1, 35), min(point.y, -5))
    presence = if hand.is_pressed { 1 } else { 0.6 }
    if hand.is_pressed and garden.share_left(id) > 0 { tilt = 1 }
  }

  easing = 1 - exp(-seconds * 22)
  @can.presence = mix(@can.presence, presence, easing)
  @can.tilt = mix(@can.tilt, tilt, easing)
}

pub fn Cursor.draw(self, edit pass: RenderPass, garden: Garden, light: Light) {
  if @band is some(band) {
    shapes.draw(edit pass, band_outline(band), light)
  } else if @target is some((id, point)) {
    corner = stage.corner_of(id)
    stream = @can.stream(garden.planters[id].bed, corner, @seconds)
    shapes.draw(edit pass, stream + outline(@tool, corner, point), light)
  }

  @can.draw(edit pass, light)
}

// An outline of what a press would change. Where that isn't around the hand, a small ring marks the
// soil that's being read, since the keys have no pointer to show it.
fn outline(tool: Tool, corner: Vec2, point: Vec2) -> List<Shape> {
  method: Method = if tool == :pot { :pot } else { :drip }
  outlet_x = F32(nearest_outlet(method, column_line(point)))
  probe = ring(corner + point, vec2(0.7, 0.7))
  match tool {
    :can | :look => probe
    :drip => probe + ring(corner + vec2(outlet_x, -0.8), vec2(1.3, 1.3))
    :pot => probe + ring(corner + vec2(outlet_x, pot.belly_y), pot.belly_radii)
    else => ring(corner + point, vec2(brush_radius, brush_radius))
  }
}

// With no thickness it's just a level line, since a rod needs a length.
fn band_outline(band: Band) -> List<Shape> {
  (from, to) = band.corners()
  if band.from == band.to { return line([from, to]) }
  line([from, vec2(to.x, from.y), to, vec2(from.x, to.y), from])
}

fn ring(center: Vec2, radii: Vec2) -> List<Shape> {
  line(List.filled_by(33, k => center + direction(F32(k) / 32 * F32(tau)) * radii))
}

// It's white on black, so that it shows on any soil.
fn line(points: [Vec2]) -> List<Shape> {
  var list = List<Shape>()
  shapes.add_path(edit list, points, 0.2, shading.gray(0.05).opaque())
  shapes.add_path(edit list, points, 0.11, white.opaque())
  list
}
