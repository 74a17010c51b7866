import ./dust { Dust }
import ./game { staged }
import ./motion { Motion }

fn advice_at(moon_orbit: F64, dust_orbit: F64) -> Advice {
  dust = Dust(List.filled(50, Motion.circling(dust_orbit, 1.0)), 35.0)
  advise(staged(dust, 30, moon_orbit: moon_orbit), 0.18)
}

test "the advice goes by the gap, on either side of the dust" {
  side = each(-1.0, 1.0)
  expect advice_at(1.0 + side * 0.35, 1.0) == :too_far
  expect advice_at(1.0 + side * 0.2, 1.0) == :gentle
  expect advice_at(1.0 + side * 0.12, 1.0) == :too_close
}

test "dust near a limit is warned of, unless the moon is already herding it away" {
  expect advice_at(0.72, 0.52) == :near_heat and advice_at(0.32, 0.52) == :gentle
  expect advice_at(1.22, 1.42) == :near_dark and advice_at(1.55, 1.42) == :too_close
}

test "two clumps on one orbit are pointed out, if together they'd be enough" {
  var dust = Dust([1.0, 1.0, 2.0, 2.0, 3.0].map(angle => Motion.circling(1.0, angle)), 35.0)
  _ = dust.collide(2, 3, 0.0)
  _ = dust.collide(0, 1, 0.0)
  expect advise(staged(dust, 4, moon_orbit: 1.2), 0.18) == :rivals
  expect advise(staged(dust, 5, moon_orbit: 1.2), 0.18) == :gentle
  expect advise(staged(dust, 6, moon_orbit: 1.2), 0.18) == :ruined
  expect advise(staged(dust, 2, moon_orbit: 1.2), 0.18) == :grown
}

test "each lesson names its cause, and the way to steer" {
  expect lesson(:heat).starts_with("The heat") and lesson(:heat).contains("outward")
  expect lesson(:dark).starts_with("The dark") and lesson(:dark).contains("inward")
  expect lesson(:collision).starts_with("Fast collisions")
    and lesson(:collision).contains("red band")
}
