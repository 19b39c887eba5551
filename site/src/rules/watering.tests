fn total(method: Method, ration: Ration, from: Int, steps: Int) -> Int {
  List.filled_by(steps, k => Int(due(method, ration, clock.morning + from + k))).sum()
}

test "over three days, every method is due exactly the same water" (ration: Ration) {
  for method in [Method.can, :drip, :pot] {
    expect total(method, ration, 0, 3 * steps_per_day) == 3 * ration * milliliter
  }

  expect total(:hand, ration, 0, 3 * steps_per_day) == 0
}

test "the can gives it all on the first morning, and the drip a little each hour" {
  expect total(:can, 240, 0, 3 * steps_per_hour) == 720 * milliliter
  expect total(:pot, 240, 0, 3 * steps_per_hour) == 240 * milliliter
  expect total(:drip, 240, 0, 3 * steps_per_hour) == 30 * milliliter
}

expect Spray.around(10, 1) == Spray { first: 9, last: 10 }
expect Spray.around(-7, 4) == Spray { first: 0, last: 4 }
expect Spray.around(99, 4) == Spray { first: 31, last: 35 }
