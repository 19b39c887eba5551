// Draws the garden from far to near.
import browser
import graphics { Frame }
import shading
import ../rules/garden { Garden }
import ./backdrop
import ./cutaway
import ./light { Light }
import ./shapes { Shape }
import ./stage
import ./tomato

// What the picture remembers between frames. None of it has any effect on the garden.
pub type Scene { seconds: F32 = 0 }

pub fn Scene.new() -> Scene { Scene {} }

pub fn Scene.advance(edit self, seconds: F32) { @seconds += seconds }

pub fn Scene.draw(self, canvas: HTMLCanvasElement, garden: Garden) {
  frame = Frame.new(canvas)
  camera = stage.camera(F32(frame.width) / F32(frame.height))
  light = Light.new(garden.time, @seconds, camera.size.y / F32(frame.height))
  frame.render_to_screen(shading.black, (edit pass) => {
    pass.camera = camera
    pass.fill(pixel => backdrop.color_at(pixel.position_2d(), light))
    var shoots = List<Shape>(), roots = List<Shape>()
    for id, planter in garden.planters {
      tomato.add_shoot(edit shoots, planter.plant, stage.corner_of(id), @seconds)
      tomato.add_roots(edit roots, planter, stage.corner_of(id))
    }

    shapes.draw(edit pass, shoots, light)
    for id, planter in garden.planters {
      cutaway.draw(edit pass, planter, stage.corner_of(id), light)
    }

    shapes.draw(edit pass, roots, light)
  })
}
