// The gardener's hand, which does to the garden whatever its tool is for.
import shading { Vec2, clamp, vec2 }
import ./controls { Settings, Tool }
import ./rules/design { Depth, Layer, depth_at, ground_line }
import ./rules/garden { Garden, PlanterId, is_rearranged_from, planter_count }
import ./rules/planter { is_painted_with }
import ./rules/soil { Material }
import ./rules/spray { Spray, rose_reach }
import ./rules/units { milliliter }
import ./scene/stage

pub const brush_radius: F32 = 2.3
const poured_in_a_second: F32 = 300 * milliliter

// A layer that's being marked out, from the depth of the press to that of the hand.
pub data Band { planter: PlanterId, material: Material, from: Depth, to: Depth }

pub fn Band.layer(self) -> Layer {
  Layer { material: @material, top: min(@from, @to), bottom: max(@from, @to) }
}

pub fn Band.describe(self) -> Text {
  layer = @layer()
  "{layer.material.label}, {layer.top} to {layer.bottom} cm"
}

// The top left corner of the band on the stage, and the bottom right.
pub fn Band.corners(self) -> (Vec2, Vec2) {
  (layer, ground) = (@layer(), stage.corner_of(@planter) + vec2(0, ground_line))
  (ground + vec2(0, F32(layer.top)), ground + vec2(stage.planter_size.x, F32(layer.bottom)))
}

// `at` is on the stage, and is none while the pointer is somewhere else. `pressed_in` is the
// planter where the latest press began. A hand that holds a `band` isn't pressed, so no tool acts.
pub type Hand {
  pub readonly at: Vec2? = none,
  pub readonly is_pressed: Bool = false,
  pressed_in: PlanterId? = none,
  pub readonly band: Band? = none,
}
  claim @band is none or not @is_pressed

pub fn Hand.new() -> Hand { Hand {} }

// The planter that the hand is in or over, and the hand's place measured from its corner.
pub fn Hand.target(self) -> (PlanterId, Vec2)? { stage.planter_at(try @at) }

pub fn Hand.press(edit self, edit garden: Garden, tool: Tool, at: Vec2, is_layering: Bool = false) {
  claim is_rearranged_from(garden, old garden)

  // Look changes nothing, and starts no layer for the release to lay.
  claim if tool == :look { identical(garden, old garden) and @band is none }

  if tool.layer_material(is_layering) is some(material) { return @start_layer(material, at) }
  (@at, @is_pressed, @band) = (at, true, none)
  @pressed_in = @target().map(((id, _)) => id)
  if tool == :pot and @target() is some((id, point)) {
    garden.water_by(id, :pot, column_line(point))
  }

  @move(edit garden, tool, at)
}

fn Hand.start_layer(edit self, material: Material, at: Vec2) {
  (@at, @is_pressed) = (at, false)
  @band = @new_band(material)
}

fn Hand.new_band(self, material: Material) -> Band? {
  (planter, point) = try @target()
  Band { planter, material, from: depth_at(point.y), to: depth_at(point.y) }
}

// The band that's being dragged out, or else the one that a press would start.
pub fn Hand.band_to_show(self, settings: Settings) -> Band? {
  if @band is not none or @is_pressed { return @band }
  @new_band(try settings.tool.layer_material(settings.is_layering))
}

pub fn Hand.drop_layer(edit self) { @band = none }

pub fn Hand.let_go(edit self) { (@is_pressed, @band) = (false, none) }

// A quick stroke jumps a long way between two events, so the tool is used all along it.
pub fn Hand.move(edit self, edit garden: Garden, tool: Tool, to: Vec2) {
  // Only a stroke of soil reaches beyond the planter where it began.
  claim if tool.material is none {
    every id, planter in garden.planters {
      @pressed_in == id or identical(planter, (old garden).planters[id])
    }
  }

  claim is_rearranged_from(garden, old garden)

  // Marking out a layer changes nothing, and nor does looking, or moving the can or the pot.
  claim if old @band is not none or tool is :can | :pot | :look { identical(garden, old garden) }

  from = @at else to
  @at = to
  if edit @band is some(band) { band.to = depth_at(to.y) }
  if not @is_pressed { return }

  dabs = (to - from).length().to_int_clamped(0, 300) + 1
  for k in 1..=dabs {
    // No cell changes twice, so none loses water that would have fitted in the end.
    invariant is_rearranged_from(garden, old garden)
    invariant every id, planter in garden.planters {
      spec before = (old garden).planters[id]
      if tool.material is some(material) {
        is_painted_with(planter, before, material)
      } else {
        identical(planter, before) or planter.design.method == :drip
      }
    }

    (id, point) = stage.planter_at(from.mix(to, F32(k) / F32(dabs))) else continue
    if tool == :drip and @pressed_in == id { garden.water_by(id, :drip, column_line(point)) }
    if tool.material is some(material) { garden.paint(id, point, brush_radius, material) }
  }
}

// Where a key takes the hand. It starts among the roots, and keeps to the planters in view. It
// stays off the middle of a cell, where neither of the lines between columns would be nearer.
pub fn Hand.nudged(self, offset: Vec2, focus: PlanterId?) -> Vec2 {
  first = stage.corner_of(focus else 0) + vec2(0.25, 0.5)
  last = stage.corner_of(focus else (planter_count - 1)) + stage.planter_size - vec2(0.75, 0.5)
  to = (@at else (first + vec2(18, 8))) + offset
  vec2(clamp(to.x, first.x, last.x), clamp(to.y, first.y, last.y))
}

pub fn Hand.release(edit self, edit garden: Garden) {
  claim is_rearranged_from(garden, old garden)

  // A layer goes only in the planter where it was begun.
  claim every id, planter in garden.planters {
    (old @band)?.planter == id or identical(planter, (old garden).planters[id])
  }

  @is_pressed = false
  band = @band.take() else return
  var design = copy garden.planters[band.planter].design
  design.lay(band.layer())
  garden.arrange(band.planter, design)
}

// The can pours for as long as it's held, even while the clock is stopped. Returns the planter that
// got some water, if any did.
pub fn Hand.hold(self, edit garden: Garden, tool: Tool, seconds: F32) -> ignorable PlanterId? {
  claim every id, planter in garden.planters {
    (result == id) == (planter.bed.received != (old garden).planters[id].bed.received)
  }

  claim if tool != :can { identical(garden, old garden) }

  if tool != :can or not @is_pressed { return none }
  (id, point) = try @target()
  had = garden.planters[id].bed.received
  amount = (poured_in_a_second * seconds).to_int_clamped(0, garden.share_left(id))
  garden.water(id, Spray.around(column_line(point), rose_reach), amount)
  if garden.planters[id].bed.received > had { id } else { none }
}

// The nearest of the lines between columns.
pub fn column_line(point: Vec2) -> Int { point.x.round().to_int_clamped() }
