import ./units { steps_per_day, steps_per_hour }

test "the can swings the same way whenever it pours" {
  swing = List.filled_by(3 * steps_per_hour, k => can_x(clock.morning + k))
  expect swing.any(x => x < 8.1) and swing.any(x => x > 27.9)
  expect List.filled_by(swing.size, k => can_x(clock.morning + steps_per_day + k)) == swing
}

expect Spray.around(10, 1) == Spray { first: 9, last: 10 }
expect Spray.around(-7, 4) == Spray { first: 0, last: 4 }
expect Spray.around(99, 4) == Spray { first: 31, last: 35 }
