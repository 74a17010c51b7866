import ./recording { wandering }

test "each time that the clock shows is reached in the steps that it took" {
  (_, moments) = wandering(1, 600)
  for step, game in moments { expect steps_until(game.seconds) == step }

  // After 500 steps, the clock is a hair short of ten seconds.
  expect steps_until(-1.0) == 0 and steps_until(9.99) == 500 and steps_until(10.0) == 501
}

test "ten seconds before is 500 steps, unless the clock would then read a second out" {
  set_time_limit(120s)
  var clocks: List<F64> = [0.0]
  for step in 0..20_000 { clocks.push(clocks[step] + step_seconds) }
  for steps, seconds in clocks {
    if steps > 600 and 1 < steps % 50 < 49 { continue }
    (found, plain) = (step_ten_seconds_before(steps, seconds), max(steps - 500, 0))
    reading = max(seconds.floor() - 10.0, 0.0)
    expect clocks[found].floor() == reading
    expect found == plain or clocks[plain].floor() != reading
  }

  found = [1250, 2250, 4350].map(steps => step_ten_seconds_before(steps, clocks[steps]))
  expect found == [750, 1751, 3849]
}
