import ./levels { levels }

test "a moon that's parked in the middle of the dust wins at most 1 of 20 layouts" {
  set_time_limit(300s)
  level = levels[each(0, 1)]
  orbit = level.bands[level.bands.size - 1].middle()
  games = List.filled_by(20, seed => parked(level, seed, orbit, 300.0))
  expect games.count(game => game.status() == :grown) <= 1
}

test "no orbit in any ring's dust wins a layout" (ring: u8, band: u8, place: u8, seed: u16) {
  set_time_limit(300s)
  level = levels[Int(ring) % levels.size]
  dust = level.bands[Int(band) % level.bands.size]
  orbit = dust.inner + dust.width() * F64(place) / 255.0
  expect parked(level, seed, orbit, 300.0).status() != :grown
}
