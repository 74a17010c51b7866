import random
import ./helm { Direction }
import ./rules/dust { Dust }
import ./rules/game { staged }
import ./rules/levels { Band, Level, levels }
import ./rules/motion { Motion }
import ./rules/recording { wandering }

// Plays the first ring to its end, in frames whose lengths repeat those of `frames`.
fn parked_in_frames(orbit: F64, frames: [F64]) -> Game {
  var recording = Recording(Game(levels[0], 1)), helm = Helm(orbit), pace = Pace()
  while recording.game.status() == :growing {
    for seconds in frames { _ = pace.play(seconds, edit recording, edit helm) }
  }

  recording.game
}

test "a parked moon plays the same game at 60 and at 120 frames a second" {
  set_time_limit(120s)
  games = [60.0, 120.0].map(rate => {
    game = parked_in_frames(1.3, [1.0 / rate])
    (game.seconds, game.dust.history.mergers.size)
  })

  expect games[0] == games[1]
}

test "every merger and loss is the same at any rate, in uneven frames, and on Fast with a pause" {
  set_time_limit(180s)
  expected = parked_in_frames(1.2, [1.0 / 60.0])
  expect expected.fast_collisions > 0 and not expected.dust.history.mergers.is_empty()

  uneven: List<F64> = [0.1, 0.003, 0.017, 0.041, 0.0004, 0.02, 0.066]
  fast = List.filled(300, 3.0 / 60.0) + List.filled(120, 0.0)
  for frames in [[1.0 / 30.0], [1.0 / 144.0], uneven, fast] {
    is_the_same = parked_in_frames(1.2, frames) == expected
    expect is_the_same
  }
}

// Plays six seconds in frames of random lengths. The pointer or a key steers twice a second.
fn in_frames(layout: Int, edit rng: random.Rng) -> Game {
  bands = [Band { inner: 0.7, lanes: 4 }]
  level = Level { ..levels[4], bands, target: 100, moon_start: 0.9 }
  var recording = Recording(Game(level, layout))
  var course = random.new(layout), helm = Helm(0.9), pace = Pace()
  for _ in 0..12 {
    match course.below(4) {
      0 => helm.press(:inward)
      1 => helm.press(:outward)
      2 => helm.let_go()
      else => helm.aim_at(0.5 + 0.5 * course.float())
    }

    longest = 0.3 * rng.float().powi(3) + 0.002
    var left = 0.5
    while left > 0.0 {
      seconds = min(longest * rng.float(), left)
      _ = pace.play(seconds, edit recording, edit helm)
      left -= seconds
    }
  }

  recording.game
}

test "any layout and any steering give one game, however the time is cut into frames" (
  layout: u16,
  frames: u16,
) {
  set_time_limit(120s)
  var rng = random.new(frames)
  is_the_same = in_frames(layout, edit rng) == in_frames(layout, edit rng)
  expect is_the_same
}

fn two_grains(apart: F64) -> Recording {
  grains = [Motion.circling(0.7, 1.0), Motion.circling(0.7, 1.0 + apart)]
  Recording(staged(Dust(grains, 35.0), 2, moon_orbit: 1.55))
}

test "the clock keeps real time at any frame rate" {
  rate = each(4, 24, 50, 60, 144, 500)
  var recording = two_grains(1.0), helm = Helm(1.55), pace = Pace()
  for _ in 0..3 * rate { _ = pace.play(1.0 / F64(rate), edit recording, edit helm) }
  game = recording.game

  // A grain that's 0.85 inside the moon's orbit gains 3.4 radians a second on it.
  expect game.seconds.is_near(3.0, 1e-9)
  expect game.dust.bodies[0].motion.angle.is_near(motion.wrapped(1.0 + 3.0 * 3.4), 1e-9)
}

test "a frame of no time, or of a time that makes no sense, changes nothing" {
  var recording = two_grains(0.005), helm = Helm(1.0), pace = Pace()
  expect pace.play(each(0.0, -1.0, F64.nan()), edit recording, edit helm).is_empty()
  expect recording.game.seconds == 0.0 and recording.game.moon_orbit == 1.55 and pace.lag == 0.0
}

test "a game that ends early in a long frame stops there, and so does the picture" {
  var recording = two_grains(0.005), helm = Helm(1.55), pace = Pace()
  expect pace.play(1.0, edit recording, edit helm).size == 1
  expect pace.play(0.007, edit recording, edit helm).is_empty()
  expect recording.game.seconds == 0.02 and pace.lag == 0.0
}

test "on a fast screen, a grain and the moon are shown moving evenly from frame to frame" {
  rate = each(60.0, 144.0, 500.0)
  var recording = two_grains(1.0), helm = Helm(1.55), pace = Pace()
  var steered = two_grains(1.0), inward = Helm(1.2), steered_pace = Pace()
  for frame in 1..=30 {
    seconds = F64(frame) / rate
    _ = pace.play(1.0 / rate, edit recording, edit helm)
    _ = steered_pace.play(1.0 / rate, edit steered, edit inward)
    game = recording.game
    expect pace.shown_seconds(game).is_near(seconds, 1e-9)
    expect pace.shown(game, game.dust.bodies[0].motion).angle.is_near(1.0 + 3.4 * seconds, 1e-9)
    expect steered_pace.shown_moon(steered.game).is_near(1.55 - 0.6 * seconds, 1e-9)
  }
}

test "a replay keeps real time at any frame rate, tells of every event, and stops at its end" {
  rate = each(4, 60, 144)
  (recording, _) = wandering(1, 150)
  var replay = Replay(recording), pace = Pace(), events = List<Event>()
  for _ in 0..2 * rate { events.extend(pace.watch(1.0 / F64(rate), edit replay)) }
  expect replay.step == 100
  events.extend(pace.watch(5.0, edit replay))
  expect replay.step == 150 and pace.lag == 0.0
  expect not events.is_empty() and events == recording.log.map(entry => entry.event)
}
