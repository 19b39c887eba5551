// A garden and the picture of it, moving in real time. page/session.stet calls these methods.
import browser
import ./controls { Order, Settings, Tool }
import ./hand { Hand }
import ./report { Report }
import ./rules/bed
import ./rules/clock
import ./rules/design { Design }
import ./rules/experiments { Arrangement, Experiment }
import ./rules/garden { Garden }
import ./scene/scene { Scene }

// `arrangements` are the planters as the experiment set them out. `steps_owed` is the part of a
// step that's left over from the last frame.
pub type World {
  arrangements: List<Arrangement>,
  garden: Garden,
  hand: Hand = Hand.new(),
  scene: Scene = Scene.new(),
  steps_owed: F32 = 0,
}

pub fn World.new(experiment: Experiment) -> World {
  arrangements = experiment.arrangements()
  World { arrangements, garden: Garden.new(arrangements.map(arrangement => arrangement.design)) }
}

pub fn World.report(self, tool: Tool) -> Report { Report.of(@garden, @arrangements, @hand, tool) }

pub fn World.obey(edit self, order: Order, tool: Tool) {
  // Replanting starts the season again, with every cell's material and each way of watering kept.
  claim if order == :replant { is_replanted(@garden, old @garden) }

  match order {
    :begin(experiment) => {
      @arrangements = experiment.arrangements()
      @plant_out(@arrangements.map(arrangement => arrangement.design))
    }
    :replant => @plant_out(@garden.designs())
    :water_by(id, method) => @garden.water_by(id, method, @garden.planters[id].design.outlet_x)
    :press(pointer) => @hand.press(edit @garden, tool, @scene.place_under(pointer))
    :move(pointer) => @hand.move(edit @garden, tool, @scene.place_under(pointer))
    :release => @hand.release()
    :leave => @hand = Hand.new()
  }
}

spec fn is_replanted(garden: Garden, earlier: Garden) -> Bool {
  garden.time == clock.morning and every id, planter in garden.planters {
    planter.design == earlier.planters[id].design
      and bed.has_same_materials(planter.bed, earlier.planters[id].bed)
  }
}

fn World.plant_out(edit self, take designs: List<Design>) {
  @garden = Garden.new(designs)
  @scene.start_over()
}

pub fn World.advance(edit self, settings: Settings, seconds: F32) {
  @hand.hold(edit @garden, settings.tool, seconds)
  @steps_owed += seconds * settings.speed.steps_per_second
  steps = @steps_owed.to_int_clamped()
  @steps_owed -= F32(steps)
  for _ in 0..steps { @garden.step(settings.ration) }
  @scene.follow(@garden, @hand, settings, steps, seconds)
}

pub fn World.draw(self, canvas: HTMLCanvasElement) { @scene.draw(canvas, @garden) }
