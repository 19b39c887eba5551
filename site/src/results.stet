// How a season's planters compare, for the gardener's notebook.
import fields
import json { Json }
import ./history { Treatment }
import ./outcome { Outcome }
import ./packing { Packed }
import ./rules/watering { Ration }

// An outcome as the notebook shows it and the browser keeps it. The water is in milliliters.
pub data Entry {
  season: Int = 0,
  planter: Int,
  soil: Text,
  watering: Text,
  arrangement: Packed,
  ration: Ration,
  is_changed: Bool,
  is_unfinished: Bool,
  healthy_days: F64,
  drunk: Int,
  stored: Int,
  evaporated: Int,
  drained: Int,
}

pub Entry is fields.Fields
pub Entry is Json { skip season }

pub fn entries(season: Int, outcomes: [Outcome]) -> List<Entry> {
  claim result.size == outcomes.size
  claim every k, outcome in outcomes {
    result[k].season == season
      and result[k].planter == outcome.id + 1
      and identical(result[k].healthy_days, outcome.healthy_days.round_to(1))
      and result[k].arrangement.unpack() == outcome.treatment.arrangement
      and result[k].ration == outcome.treatment.ration
      and result[k].is_changed == outcome.treatment.is_changed
      and result[k].is_unfinished == outcome.is_unfinished
      and result[k].drunk == outcome.account.drunk
      and result[k].stored == outcome.account.stored
      and result[k].evaporated == outcome.account.evaporated
      and result[k].drained == outcome.account.drained
  }

  outcomes.map(outcome => Entry {
    season,
    planter: outcome.id + 1,
    soil: outcome.treatment.soils.join(", "),
    watering: watering_of(outcome.treatment),
    arrangement: packing.pack(outcome.treatment.arrangement),
    ration: outcome.treatment.ration,
    is_changed: outcome.treatment.is_changed,
    is_unfinished: outcome.is_unfinished,
    healthy_days: outcome.healthy_days.round_to(1),
    drunk: outcome.account.drunk,
    stored: outcome.account.stored,
    evaporated: outcome.account.evaporated,
    drained: outcome.account.drained,
  })
}

fn watering_of(treatment: Treatment) -> Text {
  methods = treatment.methods.map(method => method.label).join(", ")
  if treatment.has_reused { "{methods}, Reuse" } else { methods }
}

// Plants whose days look the same on the page are tied.
fn leaders(season: [Entry]) -> List<Entry> {
  claim if every entry in season { entry.healthy_days >= 0.0 } {
    result == season.filter(entry => season.all(other => other.healthy_days <= entry.healthy_days))
  }

  best = season.map(entry => entry.healthy_days).max() else 0.0
  season.filter(entry => entry.healthy_days == best)
}

pub fn verdict(season: [Entry], is_over: Bool) -> Text {
  best = leaders(season)
  days = "{(best.first()?.healthy_days else 0.0).to_fixed(1)} healthy days"
  match best {
    [only] => "Planter {only.planter} {if is_over { "did best" } else { "is ahead" }}, with {days}."
    [first, second] => "Planters {first.planter} and {second.planter} are tied, with {days}."
    else => "All three are tied, with {days}."
  }
}
