// A garden and the picture of it, moving in real time. page/session.stet calls these methods, and
// those in orders.stet.
import browser
import ./controls { Gesture, Order, Settings, Tool }
import ./edits { Edits }
import ./hand { Hand }
import ./history { History }
import ./outcome { Outcome }
import ./report { Caption, Report }
import ./rules/bed
import ./rules/clock
import ./rules/design { Method, has_same_places }
import ./rules/experiments { Arrangement, Experiment }
import ./rules/garden { Garden, PlanterId, is_rearranged_from, planter_count }
import ./rules/ledger { Ledger }
import ./rules/planter { same_design_changes_nothing }
import ./rules/watering { Ration }
import ./scene/scene { Scene }

part orders

const no_endings: List<Outcome?> = [none, none, none]

// There's a history for each planter. `steps_owed` is the part of a step that's left over from the
// last frame. `endings` has each outcome as it was at the step when its own plant died, since a
// planter goes on draining and drying after that, and can still be poured on.
pub type World {
  histories: List<History>,
  pub readonly garden: Garden,
  edits: Edits,
  hand: Hand = Hand.new(),
  scene: Scene = Scene.new(),
  steps_owed: F32 = 0,
  endings: List<Outcome?> = no_endings,
}
  claim @endings.size == planter_count
  claim every id, planter in @garden.planters { (@endings[id] is none) == planter.plant.is_alive() }
  // What the notebook, a copy or an edit takes for a planter's arrangement is what's in it.
  claim @histories.size == planter_count
  claim every id, planter in @garden.planters {
    @histories[id].arrangement.design == planter.design
  }

pub fn World.new(experiment: Experiment) -> World {
  World.arranged(experiment, experiment.arrangements())
}

// A fresh season of an experiment, whose planters may have been rearranged on an earlier visit.
pub fn World.arranged(experiment: Experiment, arrangements: List<Arrangement>) -> World {
  set_out = experiment.arrangements()
  World {
    histories: List.filled_by(planter_count, id => History.new(set_out[id], arrangements[id])),
    garden: Garden.new(arrangements.map(arrangement => arrangement.design)),
    edits: Edits.new(arrangements),
  }
}

pub fn World.arrangements(self) -> List<Arrangement> {
  @histories.map(history => history.arrangement)
}

// The arrangements, without any stroke that's still under way.
pub fn World.settled(self) -> List<Arrangement> { @edits.settled }

pub fn World.report(self, settings: Settings) -> Report {
  claim result.ledger == Ledger.of(@garden) and report.describes(result.cards, @garden)

  // Each outcome is as it ended if its plant has died, or else as it stands.
  claim result.outcomes.size == planter_count and every id, outcome in result.outcomes {
    if @endings[id] is some(ending) {
      identical(outcome, ending)
    } else {
      @is_outcome_now(outcome, id, settings.ration)
    }
  }

  outcomes = List.filled_by(planter_count, id => {
    @endings[id] else Outcome.of(id, @garden.planters[id], @histories[id], settings.ration)
  })

  Report.of(@garden, @histories, @edits, outcomes, @hand, settings.tool)
}

spec fn World.is_outcome_now(self, outcome: Outcome, id: PlanterId, ration: Ration) -> Bool {
  outcome.id == id and outcome.describes(@garden.planters[id], @histories[id], ration)
}

// The row of each plant that was dead is just as it was, since a report gives its ending.
spec fn has_kept_dead_rows(world: World, earlier: World) -> Bool {
  every id, planter in earlier.garden.planters {
    planter.plant.is_alive() or identical(world.endings[id], earlier.endings[id])
  }
}

pub fn World.advance(edit self, settings: Settings, seconds: F32) {
  claim has_kept_dead_rows(self, old self)

  // If time has passed for a living plant, its row has this ration and this arrangement. It's
  // marked if its planter has been disturbed, by now or earlier.
  claim every id, history in @histories {
    if @garden.time > old @garden.time and (old @garden).planters[id].plant.is_alive() {
      history.is_living_with(settings.ration)
    }
  }

  if @hand.hold(edit @garden, settings.tool, seconds) is some(id) { @histories[id].note_pouring() }
  @steps_owed += seconds * settings.speed.steps_per_second
  steps = @steps_owed.to_int_clamped()
  @steps_owed -= F32(steps)
  if steps > 0 {
    for id, planter in @garden.planters { @histories[id].note(planter.plant, settings.ration) }
  }

  for _ in 0..steps { @step(settings.ration) }
  @scene.follow(@garden, @hand, settings, steps, seconds)
}

fn World.step(edit self, ration: Ration) {
  // Each ending is written down at the very step when it comes, and never again.
  claim has_kept_dead_rows(self, old self)
  claim every id, before in old @endings {
    if before is none and @endings[id] is some(ending) { @is_outcome_now(ending, id, ration) }
  }

  @garden.step(ration)
  for id in 0..planter_count {
    if @endings[id] is none and not @garden.planters[id].plant.is_alive() {
      @endings[id] = Outcome.of(id, @garden.planters[id], @histories[id], ration)
    }
  }
}

// What a layer's band reads. Before the press that's just its depth, which the keys need to aim by.
pub fn World.caption(self, settings: Settings, canvas: HTMLCanvasElement) -> Caption? {
  band = try @hand.band_to_show(settings)
  (from, to) = band.corners()
  aspect = F32(max(canvas.client_width, 1)) / F32(max(canvas.client_height, 1))
  Caption {
    text: if @hand.band is none { "{band.from} cm" } else { band.describe() },
    uv: @scene.uv_of(from.mix(to, 0.5), aspect),
  }
}

pub fn World.draw(self, canvas: HTMLCanvasElement) { @scene.draw(canvas, @garden) }
