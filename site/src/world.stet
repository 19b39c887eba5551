// A garden and the picture of it, moving in real time. app.stet calls these methods.
import browser
import ./report { Report }
import ./rules/experiments { Experiment }
import ./rules/garden { Garden }
import ./rules/watering { usual_ration }
import ./scene/scene { Scene }

// A day takes 24 seconds.
const steps_per_second: F32 = 60

// `steps_owed` is the part of a step that's left over from the last frame.
pub type World {
  garden: Garden,
  titles: List<Text>,
  scene: Scene = Scene.new(),
  steps_owed: F32 = 0,
}

pub fn World.new(experiment: Experiment) -> World {
  arrangements = experiment.arrangements()
  World {
    garden: Garden.new(arrangements.map(arrangement => arrangement.design)),
    titles: arrangements.map(arrangement => "{arrangement.title}"),
  }
}

pub fn World.report(self) -> Report { Report.of(@garden, @titles) }

pub fn World.advance(edit self, seconds: F32) {
  @steps_owed += seconds * steps_per_second
  steps = @steps_owed.to_int_clamped()
  @steps_owed -= F32(steps)
  for _ in 0..steps { @garden.step(usual_ration) }
  @scene.follow(@garden, steps, seconds)
}

pub fn World.draw(self, canvas: HTMLCanvasElement) { @scene.draw(canvas, @garden) }
