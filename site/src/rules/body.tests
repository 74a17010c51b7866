fn lineage_of(size: Int) -> Lineage { Lineage { origin: :merger(0), size, birth_orbit: 1.0 } }

fn climbing(size: Int, climb: F64) -> Body {
  Body(lineage_of(size), Motion { ..Motion.circling(1.0, 0.0), climb })
}

test "wreckage flies clear in 0.4 seconds" {
  var body = climbing(2, 0.0).flung(0.0)
  body.drift(0.39, 2.0)
  expect body.is_wreckage()
  body.drift(0.02, 2.0)
  expect not body.is_wreckage()
}

test "bodies that bounce part at half the speed, keep their momentum, and the lighter is wreckage" {
  (heavy, light) = (climbing(6, 0.0), climbing(2, 0.8))
  expect heavy.bounced_off(light).motion.climb.is_near(0.3, 1e-9)
  expect light.bounced_off(heavy).motion.climb.is_near(-0.1, 1e-9)
  expect light.bounced_off(heavy).is_wreckage() and not heavy.bounced_off(light).is_wreckage()
}

test "the pieces of a clump part edge to edge, and their center of mass goes on as before" {
  throw = each(-0.4, 0.4)
  (core, chip) = climbing(8, 0.1).split(lineage_of(6), lineage_of(2), throw)
  expect (chip.motion.climb - core.motion.climb).is_near(throw, 1e-9)
  expect motion.separation(core.motion, chip.motion).is_near(core.radius + chip.radius, 1e-9)
  expect (0.75 * core.motion.climb + 0.25 * chip.motion.climb).is_near(0.1, 1e-9)
  expect (0.75 * core.motion.distance + 0.25 * chip.motion.distance).is_near(1.0, 1e-9)
}
