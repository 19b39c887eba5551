// Draws the garden from far to near.
import browser
import graphics { Frame, RenderPass }
import shading { Vec2, exp, saturate }
import ../controls { Pointer, Settings }
import ../hand { Hand }
import ../rules/garden { Garden, harvest, planter_count, share }
import ../rules/planter { Planter }
import ./ambience
import ./backdrop
import ./barrel
import ./bench
import ./buried_pot
import ./cursor { Cursor }
import ./cutaway
import ./dripper
import ./light { Light }
import ./shapes
import ./stage { Framing }
import ./tomato
import ./waterworks { Waterworks }

// What the picture remembers between frames. None of it has any effect on the garden.
pub type Scene {
  waterworks: List<Waterworks>,
  framing: Framing = Framing.of(none),
  lens: F32 = 0,
  cursor: Cursor = Cursor.new(),
  steadiness: F32 = 0,
  seconds: F32 = 0,
}

pub fn Scene.new() -> Scene {
  Scene { waterworks: List.filled_by(planter_count, id => Waterworks.new(id)) }
}

// A new season has begun. The camera stays where it is.
pub fn Scene.start_over(edit self) { @waterworks = Scene.new().waterworks }

// The garden has taken `steps` in these `seconds`.
pub fn Scene.follow(
  edit self,
  garden: Garden,
  hand: Hand,
  settings: Settings,
  steps: Int,
  seconds: F32,
) {
  @framing += (Framing.of(settings.focus) - @framing) * (1 - exp(-seconds * 7))
  @lens = fade(@lens, settings.has_lens, seconds * 4)
  @cursor.follow(hand, settings, garden, seconds)
  if settings.speed == :paused { return }

  @seconds += seconds
  @steadiness = fade(@steadiness, settings.speed != :normal, seconds)
  for edit works in @waterworks { works.follow(garden, steps, seconds) }
}

// Moves a value toward 1.0 or 0.0.
fn fade(value: F32, is_on: Bool, amount: F32) -> F32 {
  saturate(if is_on { value + amount } else { value - amount })
}

pub fn Scene.place_under(self, pointer: Pointer) -> Vec2 {
  camera = @framing.camera(pointer.aspect)
  camera.top_left + pointer.uv * camera.size
}

// Where a place on the stage is in a picture of this shape, as a Pointer's `uv` would be.
pub fn Scene.uv_of(self, at: Vec2, aspect: F32) -> Vec2 {
  camera = @framing.camera(aspect)
  (at - camera.top_left) / camera.size
}

pub fn Scene.draw(self, canvas: HTMLCanvasElement, garden: Garden) {
  frame = Frame.new(canvas)
  camera = @framing.camera(F32(frame.width) / F32(frame.height))
  light = Light.new(garden.time, @steadiness, @seconds, camera.size.y / F32(frame.height))
  frame.render_to_screen(shading.black, (edit pass) => {
    pass.camera = camera
    pass.fill(pixel => backdrop.color_at(pixel.position_2d(), light))
    shapes.draw(edit pass, ambience.fireflies(light) + ambience.lamps(light), light)
    for id, planter in garden.planters {
      if planter.design.method != :drip { continue }
      shapes.draw(edit pass, dripper.hose(planter, stage.corner_of(id)), light)
    }

    bench.draw(edit pass, light)
    barrel.draw(edit pass, F32(garden.barrel) / harvest, light)
    for id, planter in garden.planters {
      draw_planter(edit pass, planter, stage.corner_of(id), @lens, light)
    }

    for works in @waterworks { works.draw(edit pass, garden, light) }
    @cursor.draw(edit pass, garden, light)
  })
}

fn draw_planter(edit pass: RenderPass, planter: Planter, corner: Vec2, lens: F32, light: Light) {
  bench.draw_back_glass(edit pass, corner, light)
  shapes.draw(edit pass, tomato.shoot(planter.plant, corner, light.seconds), light)
  cutaway.draw(edit pass, planter, corner, lens, light)
  shapes.draw(edit pass, tomato.root_system(planter, corner), light)
  if planter.design.method == :pot { buried_pot.draw(edit pass, planter, corner, light) }
  bench.draw_front_glass(edit pass, corner, light)
  bench.draw_bowl(edit pass, corner, F32(planter.bed.drained) / share, light)
  shapes.draw(edit pass, ambience.butterfly(planter.plant, corner, light), light)
}
