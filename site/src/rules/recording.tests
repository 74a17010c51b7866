import random
import ./game { Status }
import ./levels { Band, Level, levels }

// A ring that's quick to play, and that a moon at 0.9 is near enough to shatter.
pub const small_ring = Level {
  ..levels[0],
  bands: [Band { inner: 0.7, lanes: 3 }],
  target: 90,
  moon_start: 0.9,
}

// Steers at random, for up to `steps`. Returns the recording, and the game after each number of
// steps, as it was played with no recording.
pub fn wandering(layout: Int, steps: Int) -> (Recording, List<Game>) {
  var game = Game(small_ring, layout), rng = random.new(layout), aim = small_ring.moon_start
  var recording = Recording(game), moments: List<Game> = [game]
  while game.status() == :growing and moments.size <= steps {
    if rng.below(10) == 0 { aim = 0.8 + 0.15 * rng.float() }
    _ = game.advance(aim)
    _ = recording.advance(aim)
    moments.push(game)
  }

  (recording, moments)
}

test "a recording has the game that was played, with an entry for each collision" (layout: u16) {
  (recording, moments) = wandering(layout, 300)
  is_the_same = recording.game == moments[recording.steps()]
  expect is_the_same and recording.steps() == moments.size - 1
  for step, game in moments {
    events = recording.log.filter(entry => entry.step <= step).map(entry => entry.event.what)
    expect events.count(what => what is :merged(_)) == game.dust.history.mergers.size
    expect events.count(what => what is :shattered(_)) == game.fast_collisions
  }
}

test "nothing is recorded after a game's end" {
  var recording = Recording(Game(Level { ..small_ring, target: 2 }, 1))
  while recording.game.status() == :growing { _ = recording.advance(0.9) }
  steps = recording.steps()
  expect recording.advance(1.2).is_empty() and recording.steps() == steps
}

test "going back and steering afresh is the game in which nothing else was ever tried" (
  layout: u16,
  lengths: List<u8>,
) {
  set_time_limit(120s)
  var (recording, _) = wandering(layout, 600)
  var aims = copy recording.aims, times_back = 0
  for turn, length in lengths[..min(lengths.size, 4)] {
    step = max(aims.size - 2 * Int(length), 0)
    can_go = step < aims.size and recording.game.status() == :growing
    expect recording.go_back(step) == can_go
    if can_go {
      aims.truncate(step)
      times_back += 1
    }

    aim = 0.93 + 0.01 * F64(turn)
    for _ in 0..length {
      if recording.game.status() == :growing { aims.push(aim) }
      _ = recording.advance(aim)
    }
  }

  var unbroken = Recording(recording.start)
  for aim in aims { _ = unbroken.advance(aim) }
  is_the_same = recording == Recording { ..unbroken, times_back }
  expect is_the_same
}

test "going back finds the game as it stood, on either side of a still and at the start" {
  var (recording, moments) = wandering(1, 600)
  for step in [599, 501, 500, 499, 250, 1, 0] {
    expect recording.go_back(step)
    is_the_same = recording.game == moments[step]
    expect is_the_same
  }

  expect not recording.go_back(0) and recording.times_back == 7
}

test "a game that has ended can't be taken back" {
  (target, aim, ending) = each((2, 0.9, Status.grown), (149, 0.72, Status.ruined))
  var recording = Recording(Game(Level { ..small_ring, target }, 1))
  while recording.game.status() == :growing { _ = recording.advance(aim) }
  expect not recording.go_back(0) and recording.times_back == 0
  expect recording.game.status() == ending
}

test "a game of half an hour has few stills, and one within 20 seconds of any moment" {
  set_time_limit(120s)
  var recording = Recording(Game(Level { ..small_ring, moon_start: 1.5 }, 1))
  for _ in 0..90_000 { _ = recording.advance(1.5) }
  expect recording.stills.size <= 128
  for step in 0..=90_000 by 333 { expect 0 <= step - recording.still_by(step).step < 1000 }
}
