// What's due in a season's first `steps`.
fn total(method: Method, ration: Ration, steps: Int) -> Int {
  var water = 0, tally = Tally {}
  for time in clock.morning..clock.morning + steps {
    due = tally.due(method, ration, time)
    water += due
    tally = tally.after_step(method, ration, due, time)
  }

  water
}

test "over three days, every method is due exactly the same water" (ration: Ration) {
  for method in [Method.can, :drip, :pot] {
    expect total(method, ration, 3 * steps_per_day) == 3 * ration * milliliter
  }

  expect total(:hand, ration, 3 * steps_per_day) == 0
}

test "the can gives it all on the first morning, and the drip a little each hour" {
  expect total(:can, 240, 3 * steps_per_hour) == 720 * milliliter
  expect total(:pot, 240, 3 * steps_per_hour) == 240 * milliliter
  expect total(:drip, 240, 3 * steps_per_hour) == 30 * milliliter
}
