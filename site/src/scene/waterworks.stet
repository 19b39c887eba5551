// Shows how one planter is being watered, and where its water is going.
import graphics { RenderPass }
import shading { Vec2, exp, mix, saturate, vec2 }
import ../rules/garden { Garden, PlanterId, share }
import ../rules/spray
import ./bench
import ./can { Can }
import ./dripper
import ./drops
import ./light { Light }
import ./motes { Motes }
import ./shapes { Shape }
import ./stage

// These are in nanoliters a step, and are the rates that get the most drips and the most wisps.
const fast_draining: F32 = 500_000
const fast_evaporation: F32 = 150_000

// The rates come from comparing the books with what they said at the last frame.
pub type Waterworks {
  id: PlanterId,
  can: Can = Can { spout: Vec2.zero(), presence: 0, tilt: 0, has_rose: true },
  motes: Motes = Motes.new(),
  draining: F32 = 0,
  evaporating: F32 = 0,
  drained: Int = 0,
  evaporated: Int = 0,
}

pub fn Waterworks.new(id: PlanterId) -> Waterworks { Waterworks { id } }

// The garden has taken `steps` in these `seconds`.
pub fn Waterworks.follow(edit self, garden: Garden, steps: Int, seconds: F32) {
  @move_can(garden, 1 - exp(-seconds * 9))
  bed = garden.planters[@id].bed
  @motes.drift(bed, seconds)
  if steps == 0 { return }

  easing = 1 - exp(-seconds * 3)
  draining = F32(bed.drained - @drained) / F32(steps) / fast_draining
  evaporating = F32(bed.evaporated - @evaporated) / F32(steps) / fast_evaporation
  @evaporating = mix(@evaporating, saturate(evaporating), easing)

  // A bowl that has just been emptied says nothing of how fast it's filling.
  if draining >= 0 {
    @draining = mix(@draining, saturate(draining).sqrt(), easing)
  }

  (@drained, @evaporated) = (bed.drained, bed.evaporated)
}

fn Waterworks.move_can(edit self, garden: Garden, easing: F32) {
  design = garden.planters[@id].design
  is_pouring = design.method != :drip and garden.is_watering(@id)
  if is_pouring {
    x = if design.method == :pot { F32(design.pot_x) } else { spray.can_x(garden.time) }
    @can.spout = stage.corner_of(@id) + vec2(x, if design.method == :pot { -2.5 } else { -7 })
    @can.has_rose = design.method == :can
  }

  @can.tilt = mix(@can.tilt, if is_pouring { 1 } else { 0 }, easing)
  @can.presence = mix(@can.presence, if is_pouring { 1 } else { 0 }, easing)
}

pub fn Waterworks.draw(self, edit pass: RenderPass, garden: Garden, light: Light) {
  shapes.draw(edit pass, @moving_water(garden, light.seconds), light)
  @can_shown(garden).draw(edit pass, light)
}

// A can that has got ahead goes at once, since it can't fade while the clock is stopped.
fn Waterworks.can_shown(self, garden: Garden) -> Can {
  if garden.resumes_at(@id) is none { @can } else { Can { ..@can, presence: 0 } }
}

fn Waterworks.moving_water(self, garden: Garden, seconds: F32) -> List<Shape> {
  (planter, corner) = (garden.planters[@id], stage.corner_of(@id))
  bowl_level = bench.bowl_level(F32(planter.bed.drained) / share)
  var list = @motes.streaks(corner)
    + drops.draining(planter.bed, corner, bowl_level, @draining, seconds)
    + drops.vapor(planter.bed, corner, @evaporating, seconds)
    + @can_shown(garden).stream(planter.bed, corner, seconds)
  if planter.design.method == :drip and garden.is_watering(@id) {
    list.push(dripper.drip(planter, corner, seconds))
  }

  list
}
