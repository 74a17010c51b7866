import ./levels { levels }

test "a moon that's parked in the middle of the dust wins at most 1 of 20 layouts" {
  set_time_limit(300s)
  level = levels[each(0, 1)]
  orbit = level.bands[level.bands.size - 1].middle()
  games = List.filled_by(20, seed => parked(level, seed, orbit, 300.0))
  expect games.count(game => game.status() == :grown) <= 1
}
