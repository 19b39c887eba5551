// What a plant has lived with. A planter can be rearranged at any time, so the way that it stands
// at the end of a season doesn't say what earned its healthy days.
import ./rules/design { Design, Method }
import ./rules/experiments { Arrangement }
import ./rules/plant { Plant }
import ./rules/watering { Ration }

pub data Trial { arrangement: Arrangement, ration: Ration }

// `arrangement` is the planter as it stands, and `set_out` is how the experiment set it out. The
// lists have each name only once, and `last_trial` is none until some time has passed.
//
// A planter `is_disturbed` once it's been rearranged or poured on by hand. Putting it back doesn't
// mend that, and nor does a stopped clock, since its water may not be what a new season's would be.
pub type History {
  pub readonly set_out: Arrangement,
  pub readonly arrangement: Arrangement,
  pub readonly soils: List<Text> = [],
  pub readonly methods: List<Method> = [],
  pub readonly has_reused: Bool = false,
  pub readonly last_trial: Trial? = none,
  pub readonly is_disturbed: Bool = false,
  pub readonly is_changed: Bool = false,
}

pub fn History.new(take set_out: Arrangement, take arrangement: Arrangement) -> History {
  History { set_out, arrangement }
}

pub fn History.rearrange(edit self, arrangement: Arrangement) {
  claim @arrangement == arrangement
  claim @is_disturbed == (old @is_disturbed or arrangement != old @arrangement)

  if arrangement != @arrangement { (@arrangement, @is_disturbed) = (arrangement, true) }
}

pub fn History.note_pouring(edit self) { @is_disturbed = true }

// A tool or the menu may have changed the planter's design. Soils keep their title until they're
// changed, and get the experiment's back if they're made as it set them out.
pub fn History.follow(edit self, design: Design) {
  claim @arrangement.design == design
  claim @is_disturbed == (old @is_disturbed or design != old @arrangement.design)
  claim if design.soils == old @arrangement.design.soils {
    @arrangement.title == old @arrangement.title
  }

  if design == @arrangement.design { return }
  @rearrange(Arrangement { title: @title_of(design), design })
}

fn History.title_of(self, design: Design) -> Text {
  if design.soils == @arrangement.design.soils { return @arrangement.title }
  if design.soils == @set_out.design.soils { @set_out.title } else { "Your own mix" }
}

// Some time is about to pass in this planter.
pub fn History.note(edit self, plant: Plant, ration: Ration) {
  claim if not plant.is_alive() { identical(self, old self) }
  claim if plant.is_alive() {
    spec is_another_ration = old @last_trial is some(last) and last.ration != ration
    @last_trial == Trial { arrangement: @arrangement, ration }
      and @is_changed == (old @is_changed or @is_disturbed or is_another_ration)
  }

  if not plant.is_alive() { return }
  if @is_disturbed or (@last_trial?.ration else ration) != ration { @is_changed = true }
  @last_trial = Trial { arrangement: @arrangement, ration }
  (title, method) = (@arrangement.title, @arrangement.design.method)
  if not @soils.has(title) { @soils.push(title) }
  if not @methods.has(method) { @methods.push(method) }
  if @arrangement.design.is_reusing { @has_reused = true }
}
