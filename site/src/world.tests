// How a world keeps time and keeps its books. The rules that it's played by are tested in tests/.
import shading { vec2 }
import ./controls { Pointer, Speed }
import ./rules/units { steps_per_day }
import ./tests/helpers/deeds { Deed, perform }
import ./tests/helpers/worlds { cards_of, report_of, short_season }

test "no way of using the tools upsets the books that the page shows" (
  experiment: Experiment,
  deeds: List<Deed>,
) {
  var world = World.new(experiment), settings = Settings {}
  for deed in deeds {
    perform(edit world, edit settings, deed)
    world.advance(settings, 0.02)
  }

  report = world.report(settings)
  expect report.ledger.in_barrel + report.cards.sum(one => one.account.total()) == 24_000
}

test "a can that's held too long empties the planter's share, and the page says so" {
  set_time_limit(2m)
  var world = World.new(:three_soils)
  world.use_tool(:press(Pointer { uv: vec2(0.875, 0.2), aspect: 2 }), :can)
  world.advance(Settings {}, 0.05)
  expect report_of(world).remark is none
  for _ in 0..600 { world.advance(Settings {}, 0.05) }
  expect report_of(world).remark == "This planter has had all of its share."
  expect cards_of(world)[2].account.total() == 8000
}

// Goes through frames of these speeds and rates again and again, as the page would.
fn play_to_the_end(edit world: World, frames: [(Speed, F32)]) {
  while not world.garden.is_over() and world.garden.time < 20 * steps_per_day {
    for (speed, rate) in frames { world.advance(Settings { speed, ration: 800 }, 1 / rate) }
  }
}

// The page treats anything slower than 20 frames a second as 20.
const paces: List<List<(Speed, F32)>> = [
  [(:normal, 20)],
  [(:normal, 144)],
  [(:fast, 30)],
  [(:fast, 59.94)],
  [(:fastest, 20)],
  [(:fastest, 240)],
  [(:fastest, 23), (:paused, 60), (:normal, 500), (:fast, 41)],
]

test "a season ends the same at every speed and frame rate" {
  set_time_limit(5m)

  // This garden is stepped with no frames at all.
  var plain = short_season().garden, histories = short_season().histories
  for id, planter in plain.planters { histories[id].note(planter.plant, 800) }
  var endings = [0, 1, 2].map(id => Outcome.of(id, plain.planters[id], histories[id], 800))
  while not plain.is_over() and plain.time < 20 * steps_per_day {
    plain.step(800)
    for id, planter in plain.planters {
      if endings[id].is_unfinished { endings[id] = Outcome.of(id, planter, histories[id], 800) }
    }
  }

  expect plain.is_over()

  for frames in paces {
    var world = short_season(), later = copy plain
    play_to_the_end(edit world, frames)
    expect report_of(world).outcomes == endings

    // The last frame can run past the end, and the garden is still the same to the nanoliter.
    while later.time < world.garden.time { later.step(800) }
    expect world.garden == later
  }
}

test "the clock keeps to its speed at any frame rate" {
  for rate in [20, 30, 60, 75, 144, 1000] {
    for (speed, steps) in [(Speed.paused, 0), (:normal, 60), (:fast, 240), (:fastest, 720)] {
      var world = short_season()
      for _ in 0..rate { world.advance(Settings { speed }, 1 / F32(rate)) }

      // Rounding can leave the second's last step for the next frame.
      expect steps - 1 <= world.garden.time - clock.morning <= steps
    }
  }
}
