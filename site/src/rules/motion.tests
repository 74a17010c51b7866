const tick = 1.0 / 60.0

// Follows a body from one side of the moon to the other, with no gas to calm it.
fn after_a_pass(orbit: F64, moon_orbit: F64) -> Motion {
  side = (moon_orbit - orbit).sign()
  var motion = Motion.circling(orbit, -side)
  while motion.angle * side < 1.0 { motion = motion.after(tick, moon_orbit, 0.0) }
  motion
}

test "a body that's out of the moon's reach keeps to its circle" {
  motion = after_a_pass(1.0, 1.5)
  expect motion.orbit == 1.0 and motion.distance == 1.0 and motion.ripple_speed() == 0.0
}

test "inner bodies overtake the moon, and outer ones fall behind" {
  expect Motion.circling(0.5, 1.0).after(0.1, 1.0, 0.0).angle.is_near(1.2, 1e-9)
  expect Motion.circling(1.5, 1.0).after(0.1, 1.0, 0.0).angle.is_near(0.8, 1e-9)
}

test "the moon pulls a body toward itself" {
  expect Motion.circling(1.0, 0.0).after(tick, 1.2, 0.0).climb > 0.0
  expect Motion.circling(1.0, 0.0).after(tick, 0.8, 0.0).climb < 0.0
}

test "a pass leaves a body's orbit further from the moon's" {
  expect after_a_pass(1.0, 1.2).orbit < 0.99
  expect after_a_pass(1.0, 0.8).orbit > 1.01
}

test "a closer pass raises a faster ripple" {
  gap = each(0.1, 0.15, 0.2, 0.25, 0.3)
  expect after_a_pass(1.0, 1.0 + gap).ripple_speed() > after_a_pass(1.0, 1.05 + gap).ripple_speed()
}

test "the gas calms a ripple" {
  var motion = Motion { ..Motion.circling(1.0, 0.0), climb: 0.5 }
  expect motion.ripple_speed() == 50.0
  for _ in 0..600 { motion = motion.after(tick, 2.0, 1.0) }
  expect motion.ripple_speed() < 1.0 and motion.orbit == 1.0
}

test "relative speed counts the swing across the ring and the shear along it" {
  inner = Motion { ..Motion.circling(0.95, 0.0), climb: 0.2 }
  outer = Motion { ..Motion.circling(1.05, 0.0), climb: -0.1 }
  expect relative_speed(inner, outer).is_near(50.0, 1e-9)
  expect relative_speed(outer, inner).is_near(50.0, 1e-9)
}

test "two bodies that swing together have no relative speed, however fast they go" {
  motion = Motion { ..Motion.circling(1.0, 0.0), climb: 3.0 }
  expect relative_speed(motion, Motion { ..motion, angle: 0.01 }) == 0.0
}

test "bodies on either side of the point opposite the moon are neighbors" {
  (a, b) = (Motion.circling(1.0, pi - 0.01), Motion.circling(1.0, 0.03 - pi))
  expect separation(a, b).is_near(0.04, 1e-9)
  expect a.blended(b, 0.5).angle.is_near(0.01 - pi, 1e-9)
}

test "the same gap shears faster on a wider orbit" {
  (inner, outer) = (Motion.circling(1.35, 0.0), Motion.circling(1.45, 0.0))
  expect relative_speed(inner, outer).is_near(56.0, 1e-9)
}

test "a center of mass is nearer the heavier body in every way" {
  heavy = Motion { orbit: 1.0, distance: 0.5, angle: 1.0, climb: 0.0 }
  light = Motion { orbit: 1.5, distance: 1.5, angle: 2.0, climb: -1.0 }
  expect heavy.blended(light, 0.25)
    == Motion { orbit: 1.125, distance: 0.75, angle: 1.25, climb: -0.25 }
}

test "rewinding a whole step leads back to where the body was, so its picture never jumps" {
  from = Motion { orbit: 1.0, distance: 1.03, angle: each(0.01, pi - 0.001), climb: -0.4 }
  back = from.after(0.02, 1.2, 1.0).rewound(0.02, 1.2)
  expect back.distance.is_near(from.distance, 1e-9) and back.angle.is_near(from.angle, 1e-9)
}
