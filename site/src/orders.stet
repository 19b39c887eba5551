// What the gardener's orders and gestures do to the world. None of them takes any time.
part of world

pub fn World.obey(edit self, order: Order) {
  claim order is :begin(_) | :replant or is_same_season(self, old self)
  claim match order {
    :begin(_) => has_no_reuse(@garden)
    :replant => is_replanted(@garden, old @garden)
    :water_by(_, _) => has_kept_places(@garden, old @garden)
    :toggle_reuse(id) => has_only_switched(@garden, old @garden, id)
    :copy_planter(from, to) =>
      is_copied(@histories, old @histories, (old @histories)[from].arrangement, to)
    :copy_row(arrangement, to) => is_copied(@histories, old @histories, arrangement, to)
    :undo | :redo => has_no_drag(@hand)
  }

  match order {
    :begin(experiment) => @begin(experiment)
    :replant => @replant()
    :water_by(id, method) => @water_by(id, method)
    :toggle_reuse(id) => @toggle_reuse(id)
    :copy_planter(from, to) => @copy_to(to, copy @histories[from].arrangement)
    :copy_row(arrangement, to) => @copy_to(to, arrangement)
    :undo => @retrace(is_back: true)
    :redo => @retrace(is_back: false)
  }
}

pub fn World.use_tool(edit self, gesture: Gesture, tool: Tool, is_layering: Bool = false) {
  claim is_same_season(self, old self)

  match gesture {
    :press(pointer) => @hand.press(edit @garden, tool, @scene.place_under(pointer), is_layering)
    :move(pointer) => @hand.move(edit @garden, tool, @scene.place_under(pointer))
    :nudge(offset, focus) => @hand.move(edit @garden, tool, @hand.nudged(offset, focus))
    :press_here => if @hand.at is some(at) { @hand.press(edit @garden, tool, at, is_layering) }
    :release => @hand.release(edit @garden)
    :drop_layer => @hand.drop_layer()
    :leave => @hand = Hand.new()
  }

  for id in 0..planter_count { @histories[id].follow(@garden.planters[id].design) }

  // A whole stroke is one edit.
  if not @hand.is_pressed { @end_edit() }
}

// No water, plant or time has been put back or copied, and no dead plant's row has changed. Water
// that no longer fits has drained, and a planter is disturbed if it's been rearranged.
spec fn is_same_season(world: World, earlier: World) -> Bool {
  is_rearranged_from(world.garden, earlier.garden)
    and has_kept_dead_rows(world, earlier)
    and is_watched(world.histories, earlier.histories)
}

// A planter whose arrangement differs counts as disturbed, and so does one that already did.
spec fn is_watched(now: [History], before: [History]) -> Bool {
  now.size == before.size and every id, history in now {
    history.is_disturbed
      == (before[id].is_disturbed or history.arrangement != before[id].arrangement)
  }
}

// So after any gesture, and any order that starts no season, a planter that doesn't count as
// disturbed is as it was to the nanoliter. That's why an unmarked row can be trusted.
pub proof fn an_undisturbed_planter_is_untouched(world: World, earlier: World, id: PlanterId) {
  require is_same_season(world, earlier) and not world.histories[id].is_disturbed
  claim identical(world.garden.planters[id], earlier.garden.planters[id])

  // Its arrangement is the same, or it would be disturbed.
  same_design_changes_nothing(world.garden.planters[id], earlier.garden.planters[id])
}

// Whatever has been rearranged since the last edit becomes one. An order that rearranges calls this
// first too, so that it's an edit of its own even in the middle of a stroke.
fn World.end_edit(edit self) {
  claim identical(self, World { ..old self, edits: @edits })

  @edits.settle(@arrangements())
}

fn World.begin(edit self, experiment: Experiment) {
  claim has_no_reuse(@garden)

  arrangements = experiment.arrangements()
  @plant_out(arrangements.map(arrangement => History.new(arrangement, arrangement)))
  @edits = Edits.new(arrangements)
}

// Reuse is off in every experiment as that's set out.
spec fn has_no_reuse(garden: Garden) -> Bool {
  every planter in garden.planters { not planter.design.is_reusing }
}

fn World.replant(edit self) {
  claim is_replanted(@garden, old @garden)

  @plant_out(@histories.map(history => History.new(history.set_out, history.arrangement)))
}

// The season has started again, with every cell's material and each way of watering kept.
spec fn is_replanted(garden: Garden, earlier: Garden) -> Bool {
  garden.time == clock.morning and every id, planter in garden.planters {
    planter.design == earlier.planters[id].design
      and bed.has_same_materials(planter.bed, earlier.planters[id].bed)
  }
}

fn World.plant_out(edit self, take histories: List<History>) {
  claim identical(@histories, old histories) and @garden.time == clock.morning

  designs = histories.map(history => history.arrangement.design)
  (@garden, @histories, @endings) = (Garden.new(designs), histories, no_endings)
  @scene.start_over()
}

fn World.water_by(edit self, id: PlanterId, method: Method) {
  claim is_same_season(self, old self) and has_kept_places(@garden, old @garden)

  @end_edit()
  @garden.water_by(id, method, none)
  @histories[id].follow(@garden.planters[id].design)
  @end_edit()
}

// Choosing a method from the menu moves no dripper and no pot.
spec fn has_kept_places(garden: Garden, earlier: Garden) -> Bool {
  every id, planter in garden.planters {
    has_same_places(planter.design, earlier.planters[id].design)
  }
}

fn World.toggle_reuse(edit self, id: PlanterId) {
  claim is_same_season(self, old self) and has_only_switched(@garden, old @garden, id)

  @end_edit()
  @garden.set_reuse(id, not @garden.planters[id].design.is_reusing)
  @histories[id].follow(@garden.planters[id].design)
  @end_edit()
}

// The Reuse switch moves no water, and changes nothing in the other two planters.
spec fn has_only_switched(garden: Garden, earlier: Garden, switched: PlanterId) -> Bool {
  every id, planter in garden.planters {
    spec before = earlier.planters[id]
    identical(planter.bed, before.bed)
      and if id == switched {
        planter.design.is_reusing != before.design.is_reusing
      } else {
        identical(planter, before)
      }
  }
}

fn World.copy_to(edit self, id: PlanterId, arrangement: Arrangement) {
  claim is_same_season(self, old self) and is_copied(@histories, old @histories, arrangement, id)

  @end_edit()
  @arrange(id, arrangement)
  @end_edit()
}

// A copy is exact, and changes no other planter's arrangement.
spec fn is_copied(now: [History], before: [History], source: Arrangement, to: PlanterId) -> Bool {
  now.size == before.size and every id, history in now {
    history.arrangement == if id == to { source } else { before[id].arrangement }
  }
}

// Ends any drag, and then undoes or redoes an edit if there is one.
fn World.retrace(edit self, is_back: Bool) {
  claim is_same_season(self, old self) and has_no_drag(@hand)
  claim every id, history in @histories { history.arrangement == @edits.settled[id] }

  @hand.let_go()
  @end_edit()
  if is_back { @edits.undo() } else { @edits.redo() }
  for id in 0..planter_count {
    invariant is_rearranged_from(@garden, old @garden) and is_watched(@histories, old @histories)
    invariant every later in id..planter_count {
      identical(@garden.planters[later], (old @garden).planters[later])
        and @histories[later].arrangement == (old @histories)[later].arrangement
    }

    @arrange(id, copy @edits.settled[id])
  }
}

// Nothing more is painted, poured or laid until the next press.
spec fn has_no_drag(hand: Hand) -> Bool { not hand.is_pressed and hand.band is none }

fn World.arrange(edit self, id: PlanterId, arrangement: Arrangement) {
  claim is_copied(@histories, old @histories, arrangement, id)
  claim is_rearranged_from(@garden, old @garden) and is_watched(@histories, old @histories)
  claim every other, planter in @garden.planters {
    other == id or identical(planter, (old @garden).planters[other])
  }

  claim identical(self, World { ..old self, garden: @garden, histories: @histories })

  @garden.arrange(id, arrangement.design)
  @histories[id].rearrange(arrangement)
}
