// A garden and the picture of it, moving in real time. page/session.stet calls these methods.
import browser
import ./controls { Order, Settings, Tool }
import ./edits { Edits }
import ./hand { Hand }
import ./history { History }
import ./outcome { Outcome }
import ./report { Caption, Report }
import ./rules/bed
import ./rules/clock
import ./rules/design { Design, has_same_places }
import ./rules/experiments { Arrangement, Experiment }
import ./rules/garden { Garden, PlanterId, is_rearranged_from, planter_count }
import ./rules/ledger { Ledger }
import ./rules/planter { same_design_changes_nothing }
import ./rules/watering { Ration }
import ./scene/scene { Scene }

const no_endings: List<Outcome?> = [none, none, none]

// There's a history for each planter. `steps_owed` is the part of a step that's left over from the
// last frame. `endings` has each outcome as it was at the step when its own plant died, since a
// planter goes on draining and drying after that, and can still be poured on.
pub type World {
  histories: List<History>,
  garden: Garden,
  edits: Edits,
  hand: Hand = Hand.new(),
  scene: Scene = Scene.new(),
  steps_owed: F32 = 0,
  endings: List<Outcome?> = no_endings,
}
  claim @endings.size == planter_count
  claim every id, planter in @garden.planters { (@endings[id] is none) == planter.plant.is_alive() }
  // What the notebook, a copy or an edit takes for a planter's arrangement is what's in it.
  claim @histories.size == planter_count
  claim every id, planter in @garden.planters {
    @histories[id].arrangement.design == planter.design
  }

pub fn World.new(experiment: Experiment) -> World {
  World.arranged(experiment, experiment.arrangements())
}

// A fresh season of an experiment, whose planters may have been rearranged on an earlier visit.
pub fn World.arranged(experiment: Experiment, arrangements: List<Arrangement>) -> World {
  set_out = experiment.arrangements()
  World {
    histories: List.filled_by(planter_count, id => History.new(set_out[id], arrangements[id])),
    garden: Garden.new(arrangements.map(arrangement => arrangement.design)),
    edits: Edits.new(arrangements),
  }
}

fn World.arrangements(self) -> List<Arrangement> { @histories.map(history => history.arrangement) }

// The arrangements, without any stroke that's still under way.
pub fn World.settled(self) -> List<Arrangement> { @edits.settled }

pub fn World.report(self, settings: Settings) -> Report {
  claim result.ledger == Ledger.of(@garden) and report.describes(result.cards, @garden)

  // Each outcome is as it ended if its plant has died, or else as it stands.
  claim result.outcomes.size == planter_count and every id, outcome in result.outcomes {
    if @endings[id] is some(ending) {
      identical(outcome, ending)
    } else {
      @is_outcome_now(outcome, id, settings.ration)
    }
  }

  outcomes = List.filled_by(planter_count, id => {
    @endings[id] else Outcome.of(id, @garden.planters[id], @histories[id], settings.ration)
  })

  Report.of(@garden, @histories, @edits, outcomes, @hand, settings.tool)
}

spec fn World.is_outcome_now(self, outcome: Outcome, id: PlanterId, ration: Ration) -> Bool {
  outcome.id == id and outcome.describes(@garden.planters[id], @histories[id], ration)
}

// The row of each plant that was dead is just as it was, since a report gives its ending.
spec fn has_kept_dead_rows(world: World, earlier: World) -> Bool {
  every id, planter in earlier.garden.planters {
    planter.plant.is_alive() or identical(world.endings[id], earlier.endings[id])
  }
}

pub fn World.obey(edit self, order: Order, tool: Tool, is_layering: Bool = false) {
  // Replanting starts the season again, with every cell's material and each way of watering kept.
  claim if order == :replant { is_replanted(@garden, old @garden) }

  // Choosing a method from the menu moves no dripper and no pot.
  claim if order is :water_by(_, _) {
    every id, planter in @garden.planters {
      has_same_places(planter.design, (old @garden).planters[id].design)
    }
  }

  // Reuse is off in every experiment as that's set out.
  claim if order is :begin(_) {
    every planter in @garden.planters { not planter.design.is_reusing }
  }

  // Its switch moves no water, and changes nothing in the other two planters.
  claim if order is :toggle_reuse(switched) {
    every id, planter in @garden.planters {
      spec before = (old @garden).planters[id]
      identical(planter.bed, before.bed)
        and if id == switched {
          planter.design.is_reusing != before.design.is_reusing
        } else {
          identical(planter, before)
        }
    }
  }

  // Nothing else puts back or copies water, plants or time. Water that no longer fits drains.
  spec is_same_season = order is not :begin(_) | :replant
  claim if is_same_season { is_rearranged_from(@garden, old @garden) }
  claim if is_same_season { has_kept_dead_rows(self, old self) }

  // A planter is disturbed just when it's rearranged. If not, it's as it was to the nanoliter.
  claim if is_same_season { is_watched(@histories, old @histories) }
  claim every id, planter in @garden.planters {
    if is_same_season and not @histories[id].is_disturbed {
      identical(planter, (old @garden).planters[id])
    }
  }

  // A copy is exact, and changes no other planter's arrangement.
  claim if order is :copy_planter(from, to) {
    is_copied(@histories, old @histories, (old @histories)[from].arrangement, to)
  }

  claim if order is :copy_row(arrangement, to) {
    is_copied(@histories, old @histories, arrangement, to)
  }

  // Undo and Redo end any drag, so nothing more is painted, poured or laid until the next press.
  claim if order is :undo | :redo { not @hand.is_pressed and @hand.band is none }

  // These are edits of their own, even if they come in the middle of a stroke.
  is_own_edit = order is :water_by(_, _) | :toggle_reuse(_) | :copy_planter(_, _) | :copy_row(_, _)
  if is_own_edit { @edits.settle(@arrangements()) }
  match order {
    :begin(experiment) => {
      arrangements = experiment.arrangements()
      @plant_out(arrangements.map(arrangement => History.new(arrangement, arrangement)))
      @edits = Edits.new(arrangements)
    }
    :replant => @plant_out(@histories.map(one => History.new(one.set_out, one.arrangement)))
    :water_by(id, method) => @garden.water_by(id, method, none)
    :toggle_reuse(id) => @garden.set_reuse(id, not @garden.planters[id].design.is_reusing)
    :copy_planter(from, to) => @arrange(to, copy @histories[from].arrangement)
    :copy_row(arrangement, to) => @arrange(to, arrangement)
    :undo => @retrace(is_back: true)
    :redo => @retrace(is_back: false)
    :press(pointer) => @hand.press(edit @garden, tool, @scene.place_under(pointer), is_layering)
    :move(pointer) => @hand.move(edit @garden, tool, @scene.place_under(pointer))
    :nudge(offset, focus) => @hand.move(edit @garden, tool, @hand.nudged(offset, focus))
    :press_here => if @hand.at is some(at) { @hand.press(edit @garden, tool, at, is_layering) }
    :release => @hand.release(edit @garden)
    :drop_layer => @hand.drop_layer()
    :leave => @hand = Hand.new()
  }

  for id in 0..planter_count { @histories[id].follow(@garden.planters[id].design) }

  // The histories have caught up with whatever the order did. The prover is slow to find that.
  prove every id in 0..planter_count {
    @histories[id].arrangement.design == @garden.planters[id].design
  }

  // No order kills a plant or revives one, and a new season has no endings.
  prove every id in 0..planter_count {
    (@endings[id] is none) == @garden.planters[id].plant.is_alive()
  }

  if is_own_edit or not @hand.is_pressed { @edits.settle(@arrangements()) }
  proof same_design_changes_nothing(@garden.planters[0], (old @garden).planters[0])
  proof same_design_changes_nothing(@garden.planters[1], (old @garden).planters[1])
  proof same_design_changes_nothing(@garden.planters[2], (old @garden).planters[2])
}

// A planter whose arrangement differs counts as disturbed, and so does one that already did.
spec fn is_watched(now: [History], before: [History]) -> Bool {
  now.size == before.size and every id, history in now {
    history.is_disturbed
      == (before[id].is_disturbed or history.arrangement != before[id].arrangement)
  }
}

spec fn is_copied(now: [History], before: [History], source: Arrangement, to: PlanterId) -> Bool {
  now.size == before.size and every id, history in now {
    history.arrangement == if id == to { source } else { before[id].arrangement }
  }
}

// Ends any drag, and then undoes or redoes an edit if there is one.
fn World.retrace(edit self, is_back: Bool) {
  claim not @hand.is_pressed and @hand.band is none
  claim every id, history in @histories { history.arrangement == @edits.settled[id] }
  claim is_rearranged_from(@garden, old @garden) and is_watched(@histories, old @histories)

  @hand.let_go()
  @edits.settle(@arrangements())
  if is_back { @edits.undo() } else { @edits.redo() }
  for id in 0..planter_count {
    invariant is_rearranged_from(@garden, old @garden) and is_watched(@histories, old @histories)
    invariant every later in id..planter_count {
      identical(@garden.planters[later], (old @garden).planters[later])
        and @histories[later].arrangement == (old @histories)[later].arrangement
    }

    @arrange(id, copy @edits.settled[id])
  }
}

fn World.arrange(edit self, id: PlanterId, arrangement: Arrangement) {
  claim is_copied(@histories, old @histories, arrangement, id)
  claim is_rearranged_from(@garden, old @garden) and is_watched(@histories, old @histories)
  claim every other, planter in @garden.planters {
    other == id or identical(planter, (old @garden).planters[other])
  }

  claim identical(self, World { ..old self, garden: @garden, histories: @histories })

  @garden.arrange(id, arrangement.design)
  @histories[id].rearrange(arrangement)
}

spec fn is_replanted(garden: Garden, earlier: Garden) -> Bool {
  garden.time == clock.morning and every id, planter in garden.planters {
    planter.design == earlier.planters[id].design
      and bed.has_same_materials(planter.bed, earlier.planters[id].bed)
  }
}

fn World.plant_out(edit self, take histories: List<History>) {
  claim identical(@histories, old histories) and @garden.time == clock.morning

  designs = histories.map(history => history.arrangement.design)
  (@garden, @histories, @endings) = (Garden.new(designs), histories, no_endings)
  @scene.start_over()
}

pub fn World.advance(edit self, settings: Settings, seconds: F32) {
  claim has_kept_dead_rows(self, old self)

  // If time has passed for a living plant, its row has this ration and this arrangement. It's
  // marked if its planter has been disturbed, by now or earlier.
  claim every id, history in @histories {
    if @garden.time > old @garden.time and (old @garden).planters[id].plant.is_alive() {
      history.is_living_with(settings.ration)
    }
  }

  if @hand.hold(edit @garden, settings.tool, seconds) is some(id) { @histories[id].note_pouring() }
  @steps_owed += seconds * settings.speed.steps_per_second
  steps = @steps_owed.to_int_clamped()
  @steps_owed -= F32(steps)
  if steps > 0 {
    for id, planter in @garden.planters { @histories[id].note(planter.plant, settings.ration) }
  }

  for _ in 0..steps { @step(settings.ration) }
  @scene.follow(@garden, @hand, settings, steps, seconds)
}

fn World.step(edit self, ration: Ration) {
  // Each ending is written down at the very step when it comes, and never again.
  claim has_kept_dead_rows(self, old self)
  claim every id, before in old @endings {
    if before is none and @endings[id] is some(ending) { @is_outcome_now(ending, id, ration) }
  }

  @garden.step(ration)
  for id in 0..planter_count {
    if @endings[id] is none and not @garden.planters[id].plant.is_alive() {
      @endings[id] = Outcome.of(id, @garden.planters[id], @histories[id], ration)
    }
  }
}

// What a layer's band reads. Before the press that's just its depth, which the keys need to aim by.
pub fn World.caption(self, settings: Settings, canvas: HTMLCanvasElement) -> Caption? {
  band = try @hand.band_to_show(settings)
  (from, to) = band.corners()
  aspect = F32(max(canvas.client_width, 1)) / F32(max(canvas.client_height, 1))
  Caption {
    text: if @hand.band is none { "{band.from} cm" } else { band.describe() },
    uv: @scene.uv_of(from.mix(to, 0.5), aspect),
  }
}

pub fn World.draw(self, canvas: HTMLCanvasElement) { @scene.draw(canvas, @garden) }
