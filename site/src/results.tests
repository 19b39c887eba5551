fn season_of(days: [F64]) -> List<Entry> {
  List.filled_by(days.size, k => Entry {
    season: 1,
    planter: k + 1,
    soil: "Loam",
    watering: "Can",
    healthy_days: days[k],
    drunk: 0,
    evaporated: 0,
    drained: 0,
  })
}

expect verdict(season_of([9.5, 20.0, 3.0]), true) == "Planter 2 did best, with 20.0 healthy days."
expect verdict(season_of([1.0, 2.0, 2.1]), false) == "Planter 3 is ahead, with 2.1 healthy days."

expect verdict(season_of([4.0, 2.0, 4.0]), true)
  == "Planters 1 and 3 are tied, with 4.0 healthy days."

expect verdict(season_of([0.0, 0.0, 0.0]), false) == "All three are tied, with 0.0 healthy days."
