// What the page says about the garden, as plain values that are cheap to hand to its views.
import shading { Vec2 }
import ./controls { Tool }
import ./edits { Edits }
import ./hand { Hand }
import ./history { History }
import ./rules/bed { Bed }
import ./rules/design { Method }
import ./rules/experiments { Arrangement }
import ./rules/garden { Garden, PlanterId }
import ./rules/grid
import ./rules/ledger { Account, Ledger, is_account_of }
import ./rules/plant { Condition, Spell }
import ./rules/soil
import ./rules/units { cell_height, steps_per_day }
import ./rules/watering { Ration }

// `title`, `method` and `is_reusing` are as the planter is now. The two lists and `has_reused` are
// all that its plant has lived with, which is nothing until some time has passed. `resumes_at` is
// none unless it was watered ahead. `arrangement` and `ration` are the last that its plant lived
// with. Until some time has passed, they're the present arrangement and none.
pub data Standing {
  key id: PlanterId,
  title: Text,
  method: Method,
  is_reusing: Bool,
  resumes_at: Int?,
  soils_had: List<Text>,
  methods_had: List<Method>,
  has_reused: Bool,
  arrangement: Arrangement,
  ration: Ration?,
  is_changed: Bool,
  condition: Condition,
  healthy_days: F64,
  diary: List<Spell>,
  account: Account,
}

// `standings` are as the planters are now. In `outcome`, each is the same until its own plant dies,
// and then stays as it was at that step. `remark` is about whatever the gardener's hand is over.
pub data Report {
  time: Int,
  is_over: Bool,
  is_rearranged: Bool,
  can_undo: Bool,
  can_redo: Bool,
  ledger: Ledger,
  standings: List<Standing>,
  outcome: List<Standing>,
  remark: Text?,
}

// Words that lie over the picture, with their middle at `uv`.
pub data Caption { text: Text, uv: Vec2 }

// There's a standing for each planter, in order, and it has that planter's own figures.
pub spec fn describes(standings: [Standing], garden: Garden) -> Bool {
  standings.size == garden.planters.size and every id, standing in standings {
    spec planter = garden.planters[id]
    standing.id == id
      and is_account_of(standing.account, planter.bed)
      and standing.method == planter.design.method
      and standing.is_reusing == planter.design.is_reusing
      and standing.condition == planter.plant.condition()
      and standing.diary == planter.plant.diary
      and identical(standing.healthy_days, F64(planter.plant.time_thriving()) / steps_per_day)
  }
}

// Each planter is as it ended if its plant has died, or else as it stands.
pub spec fn is_outcome(outcome: [Standing], endings: [Standing?], standings: [Standing]) -> Bool {
  outcome.size == endings.size == standings.size
    and every id, standing in standings { identical(outcome[id], endings[id] else standing) }
}

pub fn Report.of(
  garden: Garden,
  histories: [History],
  edits: Edits,
  endings: [Standing?],
  hand: Hand,
  tool: Tool,
) -> Report {
  require endings.size == garden.planters.size
  claim result.ledger == Ledger.of(garden) and result.time == garden.time
  claim result.is_over == every planter in garden.planters { not planter.plant.is_alive() }
  claim describes(result.standings, garden)
  claim is_outcome(result.outcome, endings, result.standings)

  standings = standings_in(garden, histories)
  arrangements = histories.map(history => history.arrangement)
  Report {
    time: garden.time,
    is_over: garden.is_over(),
    is_rearranged: histories.any(history => history.arrangement != history.set_out),
    can_undo: edits.can_undo(arrangements),
    can_redo: edits.can_redo(arrangements),
    ledger: Ledger.of(garden),
    standings,
    outcome: List.filled_by(standings.size, id => endings[id] else standings[id]),
    remark: remark_on(garden, hand, tool),
  }
}

pub fn standings_in(garden: Garden, histories: [History]) -> List<Standing> {
  claim describes(result, garden)
  claim every id, standing in result { standing.resumes_at == garden.resumes_at(id) }
  claim every id, standing in result {
    spec history = histories[id]
    standing.is_changed == history.is_changed
      and standing.ration == history.last_trial?.ration
      and standing.arrangement == (history.last_trial?.arrangement else history.arrangement)
  }

  ledger = Ledger.of(garden)
  List.filled_by(garden.planters.size, id => {
    (planter, history) = (garden.planters[id], histories[id])
    Standing {
      id,
      title: history.arrangement.title,
      method: planter.design.method,
      is_reusing: planter.design.is_reusing,
      resumes_at: garden.resumes_at(id),
      soils_had: history.soils,
      methods_had: history.methods,
      has_reused: history.has_reused,
      arrangement: history.last_trial?.arrangement else history.arrangement,
      ration: history.last_trial?.ration,
      is_changed: history.is_changed,
      condition: planter.plant.condition(),
      healthy_days: F64(planter.plant.healthy_steps()) / steps_per_day,
      diary: planter.plant.diary,
      account: ledger.accounts[id],
    }
  })
}

fn remark_on(garden: Garden, hand: Hand, tool: Tool) -> Text? {
  if hand.band is some(band) { return band.describe() }
  (id, point) = try hand.target()
  if tool == :can and hand.is_pressed and garden.share_left(id) == 0 {
    return "This planter has had all of its share."
  }

  probe_at(garden.planters[id].bed, point)
}

fn probe_at(bed: Bed, point: Vec2) -> Text? {
  cell = bed.cells[try grid.place_at(point)]
  if cell.material == :air { return none }
  if cell.water == 0 { return "{cell.material.label}: bone dry" }

  (percent, centimeters) =
    (cell.water * 100 / cell.material.pore_space(), cell.suction / cell_height)
  "{cell.material.label}: {percent}% full, with {centimeters.with_commas()} cm of suction"
}

test "the probe reads the cell under the pointer" {
  var bed = Bed.new(List.filled(grid.cell_count, soil.Material.loam))
  _ = bed.pour(grid.place_of(3, 7), 2_250_000)
  expect probe_at(bed, shading.vec2(3.5, 7.5)) == "Loam: 50% full, with 30 cm of suction"
  expect probe_at(bed, shading.vec2(7.5, 3.5)) == "Loam: bone dry"
  expect probe_at(bed, shading.vec2(3.5, -1)) is none
}
