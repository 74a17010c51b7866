// The game's clock, which counts in steps.
//
// It adds a step's length each time, and so is often a hair off a whole second. It's just over 0:45
// after 2,250 steps, but just short of 0:35 after 1,750. So a reading is found by adding up steps
// as the clock does, and never by dividing.

pub const steps_in_a_second = 50

// Every step is this long, on any screen. A body goes straight during one, so a longer step would
// cut the corners of its swing.
pub const step_seconds = 1.0 / F64(steps_in_a_second)

const steps_in_ten_seconds = 10 * steps_in_a_second

// How many steps it takes for the clock to reach `seconds`.
pub fn steps_until(seconds: F64) -> Int {
  var steps = 0, clock = 0.0
  while clock < seconds {
    clock += step_seconds
    steps += 1
  }

  steps
}

// The step at which the clock read ten seconds less than it does after `steps`, or else the start.
pub fn step_ten_seconds_before(steps: Int, seconds: F64) -> Int {
  claim if steps <= 500 { result == 0 } else { 499 <= steps - result <= 501 }

  if steps <= steps_in_ten_seconds { return 0 }
  (step, reading) = (steps - steps_in_ten_seconds, seconds.floor() - 10.0)
  if step < steps_until(reading) { return step + 1 }
  if step >= steps_until(reading + 1.0) { step - 1 } else { step }
}
