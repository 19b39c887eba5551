// How a season's planters compare, for the gardener's notebook.
import fields
import json { Json }
import ./packing { Packed }
import ./report { Standing }
import ./rules/watering { Ration }

// One planter's season. The water is in milliliters.
pub data Entry {
  season: Int = 0,
  planter: Int,
  soil: Text,
  watering: Text,
  arrangement: Packed,
  ration: Ration,
  is_changed: Bool,
  is_unfinished: Bool,
  healthy_days: F64,
  drunk: Int,
  stored: Int,
  evaporated: Int,
  drained: Int,
}

pub Entry is fields.Fields
pub Entry is Json { skip season }

// `ration` is the present one, which stands in until some time has passed.
pub fn entries(season: Int, standings: [Standing], ration: Ration) -> List<Entry> {
  claim result.size == standings.size
  claim every k, standing in standings {
    result[k].season == season
      and result[k].planter == standing.id + 1
      and identical(result[k].healthy_days, standing.healthy_days.round_to(1))
      and result[k].arrangement.unpack() == standing.arrangement
      and result[k].ration == (standing.ration else ration)
      and result[k].is_changed == standing.is_changed
      and result[k].is_unfinished == (standing.condition != :dead)
      and result[k].drunk == standing.account.drunk
      and result[k].stored == standing.account.stored
      and result[k].evaporated == standing.account.evaporated
      and result[k].drained == standing.account.drained
  }

  standings.map(standing => Entry {
    season,
    planter: standing.id + 1,
    soil: listed(standing.soils_had) else standing.title,
    watering: watering_of(standing),
    arrangement: packing.pack(standing.arrangement),
    ration: standing.ration else ration,
    is_changed: standing.is_changed,
    is_unfinished: standing.condition != :dead,
    healthy_days: standing.healthy_days.round_to(1),
    drunk: standing.account.drunk,
    stored: standing.account.stored,
    evaporated: standing.account.evaporated,
    drained: standing.account.drained,
  })
}

fn watering_of(standing: Standing) -> Text {
  methods = listed(standing.methods_had.map(method => method.label)) else standing.method.label
  is_named = standing.has_reused or standing.arrangement.design.is_reusing
  if is_named { "{methods}, Reuse" } else { methods }
}

fn listed(names: [Text]) -> Text? {
  if names.is_empty() { none } else { names.join(", ") }
}

// Plants whose days look the same on the page are tied.
fn leaders(season: [Entry]) -> List<Entry> {
  claim if every entry in season { entry.healthy_days >= 0.0 } {
    result == season.filter(entry => season.all(other => other.healthy_days <= entry.healthy_days))
  }

  best = season.map(entry => entry.healthy_days).max() else 0.0
  season.filter(entry => entry.healthy_days == best)
}

pub fn verdict(season: [Entry], is_over: Bool) -> Text {
  best = leaders(season)
  days = "{(best.first()?.healthy_days else 0.0).to_fixed(1)} healthy days"
  match best {
    [only] => "Planter {only.planter} {if is_over { "did best" } else { "is ahead" }}, with {days}."
    [first, second] => "Planters {first.planter} and {second.planter} are tied, with {days}."
    else => "All three are tied, with {days}."
  }
}
