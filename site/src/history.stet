// What a plant has lived with. A planter can be rearranged at any time, so the way that it stands
// at the end of a season doesn't say what earned its healthy days.
import ./rules/design { Design, Method }
import ./rules/experiments { Arrangement }
import ./rules/plant { Plant }
import ./rules/watering { Ration }

// The lists have each name only once. `arrangement` and `ration` are the last that it lived with.
// It `is_changed` if it lived on after its planter was disturbed, or lived with two rations.
pub data Treatment {
  soils: List<Text>,
  methods: List<Method>,
  has_reused: Bool,
  arrangement: Arrangement,
  ration: Ration,
  is_changed: Bool,
}

// `arrangement` is the planter as it stands, and `set_out` is how the experiment set it out. `past`
// is none until some time has passed.
//
// A planter `is_disturbed` once it's been rearranged or poured on by hand. Putting it back doesn't
// mend that, and nor does a stopped clock, since its water may not be what a new season's would be.
pub type History {
  pub readonly set_out: Arrangement,
  pub readonly arrangement: Arrangement,
  pub readonly past: Treatment? = none,
  pub readonly is_disturbed: Bool = false,
}

pub fn History.new(take set_out: Arrangement, take arrangement: Arrangement) -> History {
  History { set_out, arrangement }
}

pub fn History.rearrange(edit self, arrangement: Arrangement) {
  claim @arrangement == arrangement
  claim @is_disturbed == (old @is_disturbed or arrangement != old @arrangement)

  if arrangement != @arrangement { (@arrangement, @is_disturbed) = (arrangement, true) }
}

pub fn History.note_pouring(edit self) { @is_disturbed = true }

// A tool or the menu may have changed the planter's design. Soils keep their title until they're
// changed, and get the experiment's back if they're made as it set them out.
pub fn History.follow(edit self, design: Design) {
  claim @arrangement.design == design
  claim @is_disturbed == (old @is_disturbed or design != old @arrangement.design)
  claim if design.soils == old @arrangement.design.soils {
    @arrangement.title == old @arrangement.title
  }

  if design == @arrangement.design { return }
  @rearrange(Arrangement { title: @title_of(design), design })
}

fn History.title_of(self, design: Design) -> Text {
  if design.soils == @arrangement.design.soils { return @arrangement.title }
  if design.soils == @set_out.design.soils { @set_out.title } else { "Your own mix" }
}

// What its plant has lived with. Until some time has passed, that's what it's about to live with,
// which is the planter as it stands and the present `ration`.
pub fn History.treatment(self, ration: Ration) -> Treatment {
  claim if @past is some(past) {
    identical(result, past)
  } else {
    result.arrangement == @arrangement and result.ration == ration and not result.is_changed
  }

  @past else Treatment {
    soils: [@arrangement.title],
    methods: [@arrangement.design.method],
    has_reused: @arrangement.design.is_reusing,
    arrangement: @arrangement,
    ration,
    is_changed: false,
  }
}

// Some time is about to pass in this planter.
pub fn History.note(edit self, plant: Plant, ration: Ration) {
  claim if not plant.is_alive() { identical(self, old self) }
  claim if plant.is_alive() {
    spec was_changed = old @past is some(last) and (last.is_changed or last.ration != ration)
    @is_living_with(ration) and @past?.is_changed == (was_changed or @is_disturbed)
  }

  if not plant.is_alive() { return }

  // This runs at every frame, so the treatment is taken out to be changed, and not copied.
  var past = @past.take() else @treatment(ration)
  if @is_disturbed or past.ration != ration { past.is_changed = true }
  (past.arrangement, past.ration) = (@arrangement, ration)
  (title, method) = (@arrangement.title, @arrangement.design.method)
  if not past.soils.has(title) { past.soils.push(title) }
  if not past.methods.has(method) { past.methods.push(method) }
  if @arrangement.design.is_reusing { past.has_reused = true }
  @past = past
}

// Its plant last lived with the present arrangement and this ration, and any disturbance is marked.
pub spec fn History.is_living_with(self, ration: Ration) -> Bool {
  @past is some(past)
    and past.arrangement == @arrangement
    and past.ration == ration
    and (past.is_changed or not @is_disturbed)
}
