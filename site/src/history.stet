// What a plant has lived with. A planter can be rearranged at any time, so the way that it stands
// at the end of a season doesn't say what earned its healthy days.
import ./rules/design { Design, Method }
import ./rules/experiments { Arrangement }
import ./rules/plant { Plant }

// `arrangement` is the planter as it stands, and `set_out` is how the experiment set it out. The
// lists have each name only once.
pub type History {
  pub readonly set_out: Arrangement,
  pub readonly arrangement: Arrangement,
  pub readonly soils: List<Text> = [],
  pub readonly methods: List<Method> = [],
}

pub fn History.new(take set_out: Arrangement, take arrangement: Arrangement) -> History {
  History { set_out, arrangement }
}

pub fn History.rearrange(edit self, arrangement: Arrangement) {
  claim @arrangement == arrangement

  @arrangement = arrangement
}

// A tool or the menu may have changed the planter's design. Soils keep their title until they're
// changed, and get the experiment's back if they're made as it set them out.
pub fn History.follow(edit self, design: Design) {
  claim @arrangement.design == design
  claim if design.soils == old @arrangement.design.soils {
    @arrangement.title == old @arrangement.title
  }

  if design == @arrangement.design { return }
  @rearrange(Arrangement { title: @title_of(design), design })
}

fn History.title_of(self, design: Design) -> Text {
  if design.soils == @arrangement.design.soils { return @arrangement.title }
  if design.soils == @set_out.design.soils { @set_out.title } else { "Your own mix" }
}

// Some time is about to pass in this planter.
pub fn History.note(edit self, plant: Plant) {
  claim if not plant.is_alive() { identical(self, old self) }

  if not plant.is_alive() { return }
  (title, method) = (@arrangement.title, @arrangement.design.method)
  if not @soils.has(title) { @soils.push(title) }
  if not @methods.has(method) { @methods.push(method) }
}
