import ./dust { Dust }
import ./levels { Level, levels }
import ./motion { Motion }

fn won(seconds: F64, fast_collisions: Int) -> Game {
  var dust = Dust(List.filled(3, Motion.circling(1.0, 0.0)), 35.0)
  _ = dust.collide(0, 1, seconds)
  Game { level: Level { ..levels[0], target: 2 }, dust, moon_orbit: 1.5, seconds, fast_collisions }
}

test "each medal is earned right up to its limit" {
  expect earned(won(75.9, 25)) == [:swift, :gentle, :thrifty]
  expect earned(won(76.0, 25)) == [:gentle, :thrifty]
  expect earned(won(75.9, 26)) == [:swift, :thrifty]
}

test "one lost grain costs a medal, and a lost world costs them all" {
  var game = won(10.0, 0)
  game.dust.lose(1, 0.0)
  expect earned(game) == [:swift, :gentle]
  game.dust.lose(0, 0.0)
  expect earned(game).is_empty()
}
