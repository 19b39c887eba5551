// A garden and the picture of it, moving in real time. app.stet calls these methods.
import browser
import ./rules/experiments { Experiment }
import ./rules/garden { Garden }
import ./rules/watering { usual_ration }
import ./scene/scene { Scene }

// A day takes 24 seconds.
const steps_per_second: F32 = 60

// `steps_owed` is the part of a step that's left over from the last frame.
pub type World { pub readonly garden: Garden, scene: Scene = Scene.new(), steps_owed: F32 = 0 }

pub fn World.new(experiment: Experiment) -> World {
  World { garden: Garden.new(experiment.arrangements().map(arrangement => arrangement.design)) }
}

pub fn World.advance(edit self, seconds: F32) {
  @steps_owed += seconds * steps_per_second
  while @steps_owed >= 1 {
    @garden.step(usual_ration)
    @steps_owed -= 1
  }

  @scene.advance(seconds)
}

pub fn World.draw(self, canvas: HTMLCanvasElement) { @scene.draw(canvas, @garden) }
