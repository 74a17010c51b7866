import ./levels { levels }
import ./medals

test "a moon that's parked in the middle of the dust wins at most 1 of 20 layouts" {
  set_time_limit(300s)
  level = levels[each(0, 1)]
  orbit = level.bands[level.bands.size - 1].middle()
  games = List.filled_by(20, seed => parked(level, seed, orbit, 300.0))
  expect games.count(game => game.status() == :grown) <= 1
}

test "in the middle of First Light, the lost grains rise with the fast collisions, and all add up" {
  set_time_limit(300s)
  var game = Game(levels[0], each(0..20))
  while game.status() == :growing and game.seconds < 300.0 {
    (lost, fast) = (game.dust.census().lost, game.fast_collisions)
    _ = game.advance(levels[0].bands[0].middle())
    census = game.dust.census()
    expect census.loose + census.clumped + census.lost == 1400
    expect census.lost - lost >= game.fast_collisions - fast
  }

  expect game.fast_collisions > 100
}

test "herding Snow Line wins 17 of 20 layouts, and loses nothing without a fast collision" {
  set_time_limit(300s)
  games = List.filled_by(20, seed => herded(levels[2], seed))
  expect games.count(game => game.status() == :grown) >= 17
  expect games.count(game => medals.earned(game).size == 3) >= 5
  for game in games {
    expect game.dust.lost.count(loss => loss.cause == :collision) == game.fast_collisions
  }
}

test "a herder who slips into the dust for a second can still win each ring" {
  set_time_limit(120s)
  game = herded(levels[each(0..5)], 1, herder: Herder { slips_at: 5.0 })
  expect game.fast_collisions > 0 and game.status() == :grown
}

test "no orbit in any ring's dust wins a layout" (ring: u8, band: u8, place: u8, seed: u16) {
  set_time_limit(300s)
  level = levels[Int(ring) % levels.size]
  dust = level.bands[Int(band) % level.bands.size]
  orbit = dust.inner + dust.width() * F64(place) / 255.0
  expect parked(level, seed, orbit, 300.0).status() != :grown
}
