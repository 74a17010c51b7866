import ./dust { Dust }
import ./game { staged }
import ./motion { Motion }

fn won(seconds: F64, fast_collisions: Int) -> Game {
  var dust = Dust(List.filled(3, Motion.circling(1.0, 0.0)), 35.0)
  _ = dust.collide(0, 1, seconds)
  staged(dust, 2, seconds: seconds, fast_collisions: fast_collisions)
}

test "each medal is earned right up to its limit" {
  expect earned(won(95.9, 25)) == [:swift, :gentle, :thrifty]
  expect earned(won(96.0, 25)) == [:gentle, :thrifty]
  expect earned(won(95.9, 26)) == [:swift, :thrifty]
}

test "one lost grain costs a medal, and a lost world costs them all" {
  var dust = Dust(List.filled(3, Motion.circling(0.4, 0.0)), 35.0)
  _ = dust.collide(0, 1, 0.0)
  dust.lose(1, 0.0, :heat)
  expect earned(staged(dust, 2)) == [:swift, :gentle]
  dust.lose(0, 0.0, :heat)
  expect earned(staged(dust, 2)).is_empty()
}
