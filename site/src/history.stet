// What a plant has lived with. A planter can be rearranged at any time, so the way that it stands
// at the end of a season doesn't say what earned its healthy days.
import ./rules/design { Design, Method }
import ./rules/experiments { Arrangement }
import ./rules/planter { Planter }

// `set_out` is the planter as the experiment set it out. The lists have each name only once.
pub type History {
  pub readonly set_out: Arrangement,
  pub readonly soils: List<Text> = [],
  pub readonly methods: List<Method> = [],
}

pub fn History.new(take set_out: Arrangement) -> History { History { set_out } }

pub fn History.title_of(self, design: Design) -> Text {
  if design.soils == @set_out.design.soils { @set_out.title } else { "Your own mix" }
}

// Some time is about to pass in this planter.
pub fn History.note(edit self, planter: Planter) {
  claim if not planter.plant.is_alive() { identical(self, old self) }

  if not planter.plant.is_alive() { return }
  (title, method) = (@title_of(planter.design), planter.design.method)
  if not @soils.has(title) { @soils.push(title) }
  if not @methods.has(method) { @methods.push(method) }
}
