import ./clock { step_seconds }
import ./dust { Dust }
import ./game { staged }
import ./forecast
import ./levels { levels }
import ./motion { Motion }

fn advice_at(moon_orbit: F64, dust_orbit: F64) -> Advice {
  dust = Dust(List.filled(50, Motion.circling(dust_orbit, 1.0)), 35.0)
  advise(staged(dust, 30, moon_orbit: moon_orbit), 0.18)
}

test "the advice goes by the gap, on either side of the dust" {
  side = each(-1.0, 1.0)
  expect advice_at(1.0 + side * 0.35, 1.0) == :too_far
  expect advice_at(1.0 + side * 0.2, 1.0) == :gentle
  expect advice_at(1.0 + side * 0.12, 1.0) == :too_close
}

test "dust near a limit is warned of, unless the moon is already herding it away" {
  expect advice_at(0.72, 0.52) == :near_heat and advice_at(0.32, 0.52) == :gentle
  expect advice_at(1.22, 1.42) == :near_dark and advice_at(1.55, 1.42) == :too_close
}

test "on Waking Star, a moon inside the heat is warned of it well before any dust burns" {
  set_time_limit(120s)
  (aim, layout) = (each(0.25, levels[4].moon_start, 0.4, 0.5), each(1, 2))
  gap = forecast.rough_gap(levels[4].sticking_speed)
  var game = Game(levels[4], layout), warnings = 0
  expect advise(game, gap) == :too_far
  while game.status() == :growing and game.dust.toll().heat == 0 {
    if advise(game, gap) == :near_heat { warnings += 1 }
    _ = game.advance(aim)
  }

  expect game.moon_orbit < game.heat() and F64(warnings) * step_seconds > 5.0
}

test "two clumps on one orbit are pointed out, if together they'd be enough" {
  var dust = Dust([1.0, 1.0, 2.0, 2.0, 3.0].map(angle => Motion.circling(1.0, angle)), 35.0)
  _ = dust.collide(2, 3, 0.0)
  _ = dust.collide(0, 1, 0.0)
  expect advise(staged(dust, 4, moon_orbit: 1.2), 0.18) == :rivals
  expect advise(staged(dust, 5, moon_orbit: 1.2), 0.18) == :gentle
  expect advise(staged(dust, 6, moon_orbit: 1.2), 0.18) == :ruined
  expect advise(staged(dust, 2, moon_orbit: 1.2), 0.18) == :grown
}

test "each lesson names its cause, and the way to steer" {
  expect lesson(:heat).starts_with("The heat") and lesson(:heat).contains("outward")
  expect lesson(:dark).starts_with("The dark") and lesson(:dark).contains("inward")
  expect lesson(:collision).starts_with("Fast collisions")
    and lesson(:collision).contains("red band")
}
