// What the page says about the garden, as plain values that are cheap to hand to its views.
import shading { Vec2 }
import ./controls { Tool }
import ./edits { Edits }
import ./hand { Hand }
import ./history { History }
import ./outcome { Outcome }
import ./rules/bed { Bed }
import ./rules/design { Method }
import ./rules/garden { Garden, PlanterId }
import ./rules/grid
import ./rules/ledger { Account, Ledger, account_of, is_account_of }
import ./rules/plant { Condition, Spell }
import ./rules/soil
import ./rules/units { cell_height, steps_per_day }

// A planter as it is now. `resumes_at` is none unless it was watered ahead.
pub data Card {
  key id: PlanterId,
  title: Text,
  method: Method,
  is_reusing: Bool,
  resumes_at: Int?,
  condition: Condition,
  healthy_days: F64,
  diary: List<Spell>,
  account: Account,
}

// `remark` is about whatever the gardener's hand is over.
pub data Report {
  time: Int,
  is_over: Bool,
  is_rearranged: Bool,
  can_undo: Bool,
  can_redo: Bool,
  ledger: Ledger,
  cards: List<Card>,
  outcomes: List<Outcome>,
  remark: Text?,
}

// Words that lie over the picture, with their middle at `uv`.
pub data Caption { text: Text, uv: Vec2 }

// There's a card for each planter, in order, and it has that planter's own figures.
pub spec fn describes(cards: [Card], garden: Garden) -> Bool {
  cards.size == garden.planters.size and every id, card in cards {
    spec planter = garden.planters[id]
    card.id == id
      and is_account_of(card.account, planter.bed)
      and card.method == planter.design.method
      and card.is_reusing == planter.design.is_reusing
      and card.condition == planter.plant.condition()
      and card.diary == planter.plant.diary
      and identical(card.healthy_days, F64(planter.plant.time_thriving()) / steps_per_day)
  }
}

pub fn Report.of(
  garden: Garden,
  histories: [History],
  edits: Edits,
  take outcomes: List<Outcome>,
  hand: Hand,
  tool: Tool,
) -> Report {
  claim result.ledger == Ledger.of(garden) and result.time == garden.time
  claim result.is_over == every planter in garden.planters { not planter.plant.is_alive() }
  claim describes(result.cards, garden)
  claim identical(result.outcomes, old outcomes)

  arrangements = histories.map(history => history.arrangement)
  Report {
    time: garden.time,
    is_over: garden.is_over(),
    is_rearranged: histories.any(history => history.arrangement != history.set_out),
    can_undo: edits.can_undo(arrangements),
    can_redo: edits.can_redo(arrangements),
    ledger: Ledger.of(garden),
    cards: cards_of(garden, histories),
    outcomes,
    remark: remark_on(garden, hand, tool),
  }
}

fn cards_of(garden: Garden, histories: [History]) -> List<Card> {
  claim describes(result, garden)
  claim every id, card in result { card.resumes_at == garden.resumes_at(id) }

  List.filled_by(garden.planters.size, id => {
    planter = garden.planters[id]
    Card {
      id,
      title: histories[id].arrangement.title,
      method: planter.design.method,
      is_reusing: planter.design.is_reusing,
      resumes_at: garden.resumes_at(id),
      condition: planter.plant.condition(),
      healthy_days: F64(planter.plant.healthy_steps()) / steps_per_day,
      diary: planter.plant.diary,
      account: account_of(planter.bed),
    }
  })
}

fn remark_on(garden: Garden, hand: Hand, tool: Tool) -> Text? {
  if hand.band is some(band) { return band.describe() }
  (id, point) = try hand.target()
  if tool == :can and hand.is_pressed and garden.share_left(id) == 0 {
    return "This planter has had all of its share."
  }

  probe_at(garden.planters[id].bed, point)
}

fn probe_at(bed: Bed, point: Vec2) -> Text? {
  cell = bed.cells[try grid.place_at(point)]
  if cell.material == :air { return none }
  if cell.water == 0 { return "{cell.material.label}: bone dry" }

  (percent, centimeters) =
    (cell.water * 100 / cell.material.pore_space(), cell.suction / cell_height)
  "{cell.material.label}: {percent}% full, with {centimeters.with_commas()} cm of suction"
}

test "the probe reads the cell under the pointer" {
  var bed = Bed.new(List.filled(grid.cell_count, soil.Material.loam))
  _ = bed.pour(grid.place_of(3, 7), 2_250_000)
  expect probe_at(bed, shading.vec2(3.5, 7.5)) == "Loam: 50% full, with 30 cm of suction"
  expect probe_at(bed, shading.vec2(7.5, 3.5)) == "Loam: bone dry"
  expect probe_at(bed, shading.vec2(3.5, -1)) is none
}
