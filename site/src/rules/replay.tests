import ./dust { Dust }
import ./game { staged }
import ./history { Lineage }
import ./motion { Motion }
import ./recording { wandering }

type Move = step | jump(u16) | before_start | past_end

test "any way through a replay finds the game as it was played" (layout: u16, moves: List<Move>) {
  set_time_limit(120s)
  (recording, moments) = wandering(layout, 600)
  last = moments.size - 1
  var replay = Replay(recording), step = 0
  for move in moves {
    goal = match move {
      :step => step + 1
      :jump(to) => Int(to) % moments.size
      :before_start => -5
      :past_end => last + 5
    }

    if move == :step { _ = replay.advance() } else { replay.go_to(goal) }
    step = goal.clamp(0, last)
    is_the_same = replay.game == moments[step]
    expect is_the_same and replay.step == step and replay.is_at_end() == (step == last)
  }
}

test "a merger is watched from three seconds before it, or else from the start" {
  (larger, smaller) = (Lineage.grain(0, 1.0), Lineage.grain(1, 1.0))
  (seconds, step) = each((54.99, 2600), (3.01, 1), (2.99, 0), (0.02, 0))
  expect step_to_watch(Merger { larger, smaller, seconds, speed: 1.0 }) == step
}

test "losses are counted in the span of time that they fell in, and the last in the last" {
  var dust = Dust([1.0, 1.0, 2.0, 3.0, 4.0].map(angle => Motion.circling(1.0, angle)), 35.0)
  _ = dust.collide(0, 1, 0.0)
  for seconds in [2.6, 4.9, 10.0] { dust.lose(0, seconds, :heat) }
  expect losses_over_time(staged(dust, 2, seconds: 10.0), 4) == [0, 3, 0, 1]
}
