// How a season's planters compare, for the gardener's notebook.
import fields
import ./report { Standing }

// One planter's season. The water is in milliliters.
pub data Entry {
  season: Int,
  planter: Int,
  soil: Text,
  watering: Text,
  healthy_days: F64,
  drunk: Int,
  evaporated: Int,
  drained: Int,
}

pub Entry is fields.Fields

pub fn entries(season: Int, standings: [Standing]) -> List<Entry> {
  standings.map(standing => Entry {
    season,
    planter: standing.id + 1,
    soil: standing.title,
    watering: standing.method.label,
    healthy_days: standing.healthy_days.round_to(1),
    drunk: standing.account.drunk,
    evaporated: standing.account.evaporated,
    drained: standing.account.drained,
  })
}

// Plants whose days look the same on the page are tied.
pub fn verdict(season: [Entry], is_over: Bool) -> Text {
  best = season.map(entry => entry.healthy_days).max() else 0.0
  leaders = season.filter(entry => entry.healthy_days == best)
  days = "{best.to_fixed(1)} healthy days"
  match leaders {
    [only] => "Planter {only.planter} {if is_over { "did best" } else { "is ahead" }}, with {days}."
    [first, second] => "Planters {first.planter} and {second.planter} are tied, with {days}."
    else => "All three are tied, with {days}."
  }
}
