// A garden and the picture of it, moving in real time. page/session.stet calls these methods.
import browser
import ./controls { Order, Settings }
import ./report { Report }
import ./rules/experiments { Experiment }
import ./rules/garden { Garden }
import ./scene/scene { Scene }

// `steps_owed` is the part of a step that's left over from the last frame.
pub type World {
  garden: Garden,
  titles: List<Text>,
  scene: Scene = Scene.new(),
  steps_owed: F32 = 0,
}

pub fn World.new(experiment: Experiment) -> World {
  arrangements = experiment.arrangements()
  World {
    garden: Garden.new(arrangements.map(arrangement => arrangement.design)),
    titles: arrangements.map(arrangement => "{arrangement.title}"),
  }
}

pub fn World.report(self) -> Report { Report.of(@garden, @titles) }

pub fn World.obey(edit self, order: Order) {
  match order {
    :begin(experiment) => self = World.new(experiment)
    :replant => self = World { garden: Garden.new(@garden.designs()), titles: @titles }
    :water_by(id, method) => @garden.water_by(id, method, @garden.planters[id].design.outlet_x)
  }
}

pub fn World.advance(edit self, settings: Settings, seconds: F32) {
  @steps_owed += seconds * settings.speed.steps_per_second
  steps = @steps_owed.to_int_clamped()
  @steps_owed -= F32(steps)
  for _ in 0..steps { @garden.step(settings.ration) }
  @scene.follow(@garden, settings, steps, seconds)
}

pub fn World.draw(self, canvas: HTMLCanvasElement) { @scene.draw(canvas, @garden) }
