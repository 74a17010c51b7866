// What would happen to a calm grain that passed the moon.
import ./body { grain_drag }
import ./motion { Motion, moon_reach }

// A pass is followed from this far before the moon to this far after it, in radians.
pub const lead = 0.45
pub const tail = 2.4

// Grains in a ripple swing against each other, so they begin to shatter once it's at about this
// share of the sticking speed.
pub const rough_share = 0.7

pub data Pass { motions: List<Motion>, ripple_speed: F64 }

pub fn pass(orbit: F64, moon_orbit: F64) -> Pass {
  forward = (moon_orbit - orbit).sign()
  var motion = Motion.circling(orbit, -lead * forward)
  var found = Pass { motions: [], ripple_speed: 0.0 }
  while motion.angle * forward < tail and found.motions.size < 240 {
    found.motions.push(motion)
    motion = motion.after(0.02, moon_orbit, grain_drag)
    found.ripple_speed = max(found.ripple_speed, motion.ripple_speed())
  }

  found
}

// A grain that passes the moon closer than this is stirred to more than `speed`.
fn gap_for(speed: F64) -> F64 {
  var near = 0.08, far = moon_reach
  for _ in 0..10 {
    middle = (near + far) / 2.0
    if pass(1.0, 1.0 + middle).ripple_speed > speed { near = middle } else { far = middle }
  }

  far
}

// The moon has to keep this far from the dust, or it will start to break clumps.
pub fn rough_gap(sticking_speed: F64) -> F64 { gap_for(sticking_speed * rough_share) }

test "the gap for a speed parts the faster passes from the slower, on both sides of the moon" {
  speed = each(10.0, 25.0, 35.0)
  (orbit, side) = (each(0.6, 1.0, 1.3), each(-1.0, 1.0))
  gap = gap_for(speed)
  expect pass(orbit, orbit + side * (gap - 0.005)).ripple_speed > speed
  expect pass(orbit, orbit + side * (gap + 0.005)).ripple_speed < speed
}
