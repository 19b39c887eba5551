import ./history { History }
import ./rules/experiments { Experiment }
import ./rules/ledger { Account }
import ./rules/plant { steps_per_turn }
import ./rules/units { steps_per_day }

fn season_of(days: [F64]) -> List<Entry> {
  List.filled_by(days.size, k => Entry {
    season: 1,
    planter: k + 1,
    soil: "Loam",
    watering: "Can",
    arrangement: packing.pack(Experiment.three_ways.arrangements()[k]),
    ration: 450,
    is_changed: false,
    is_unfinished: false,
    healthy_days: days[k],
    drunk: 0,
    stored: 0,
    evaporated: 0,
    drained: 0,
  })
}

expect verdict(season_of([9.5, 20.0, 3.0]), true) == "Planter 2 did best, with 20.0 healthy days."
expect verdict(season_of([1.0, 2.0, 2.1]), false) == "Planter 3 is ahead, with 2.1 healthy days."

expect verdict(season_of([4.0, 2.0, 4.0]), true)
  == "Planters 1 and 3 are tied, with 4.0 healthy days."

expect verdict(season_of([0.0, 0.0, 0.0]), false) == "All three are tied, with 0.0 healthy days."

expect verdict(season_of([3.0, 1.0, 1.0]), true) == "Planter 1 did best, with 3.0 healthy days."

expect verdict(season_of([0.0, 0.1, 0.1]), false)
  == "Planters 2 and 3 are tied, with 0.1 healthy days."

// The card rounds with `to_fixed` and the notebook with `round_to`, which can differ near a tie.
test "the notebook shows the same healthy days as the card does, however long the season" {
  arrangement = Experiment.three_ways.arrangements()[0]
  treatment = History.new(arrangement, arrangement).treatment(450)
  account = Account { stored: 0, drained: 0, evaporated: 0, drunk: 0 }
  for steps in 0..=100 * steps_per_day by steps_per_turn {
    healthy_days = F64(steps) / steps_per_day
    outcome = Outcome { id: 0, treatment, is_unfinished: true, healthy_days, account }
    expect entries(1, [outcome])[0].healthy_days.to_fixed(1) == healthy_days.to_fixed(1)
  }
}
