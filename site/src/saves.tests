import ./controls { Settings }
import ./world { World }

fn season_of(order: u32, ration: Ration) -> Season {
  report = World.new(:detours).report(Settings { ration })
  Season { order, entries: results.entries(0, report.outcomes) }
}

test "seasons that two tabs gave the same order get different numbers, the same in every tab" {
  saved: List<(Text, Season)> = [
    ("z", season_of(0, 100)), ("b", season_of(4, 300)), ("a", season_of(4, 200)),
  ]
  seasons = Map.of(each(saved, saved.reversed()), pair => pair)
  rows = earlier_entries(seasons, none).filter(entry => entry.planter == 1)
  expect rows.map(row => (row.season, row.ration)) == [(3, 300), (2, 200), (1, 100)]
  expect number_of(seasons, none) == 4 and next_order(seasons) == 5

  expect number_of(seasons, "a") == 2
  expect earlier_entries(seasons, "a").map(entry => entry.season) == [3, 3, 3, 1, 1, 1]
}

test "a season reads back as it was written, and not if its planters are wrong" {
  text = json.encode(season_of(7, 250))
  expect json.try_decode<Season>(text) == season_of(7, 250)
  expect json.try_decode<Season>(text.replace(`"planter":2`, `"planter":1`)) is none
}

test "what was saved before there was a Reuse switch opens with it off" {
  (setup, season, field) = (Setup.first(), season_of(7, 250), `,"is_reusing":false`)
  expect json.encode(setup).contains(field) and json.encode(season).contains(field)
  expect json.try_decode<Setup>(json.encode(setup).replace(field, "")) == setup
  expect json.try_decode<Season>(json.encode(season).replace(field, "")) == season
}
