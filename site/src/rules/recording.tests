import random
import ./levels { Band, Level, levels }

// A ring that's quick to play, and that a moon at 0.9 is near enough to shatter.
pub const small_ring = Level {
  ..levels[0],
  bands: [Band { inner: 0.7, lanes: 3 }],
  target: 90,
  moon_start: 0.9,
}

// Steers at random, for up to `steps`. Returns the recording, and the game after each number of
// steps, as it was played with no recording.
pub fn wandering(layout: Int, steps: Int) -> (Recording, List<Game>) {
  var game = Game(small_ring, layout), rng = random.new(layout), aim = small_ring.moon_start
  var recording = Recording(game), moments: List<Game> = [game]
  while game.status() == :growing and moments.size <= steps {
    if rng.below(10) == 0 { aim = 0.8 + 0.15 * rng.float() }
    _ = game.advance(aim)
    _ = recording.advance(aim)
    moments.push(game)
  }

  (recording, moments)
}

test "a recording has the game that was played, with an entry for each collision" (layout: u16) {
  (recording, moments) = wandering(layout, 300)
  is_the_same = recording.game == moments[recording.steps()]
  expect is_the_same and recording.steps() == moments.size - 1
  for step, game in moments {
    events = recording.log.filter(entry => entry.step <= step).map(entry => entry.event.what)
    expect events.count(what => what is :merged(_)) == game.dust.history.mergers.size
    expect events.count(what => what is :shattered(_)) == game.fast_collisions
  }
}

test "nothing is recorded after a game's end" {
  var recording = Recording(Game(Level { ..small_ring, target: 2 }, 1))
  while recording.game.status() == :growing { _ = recording.advance(0.9) }
  steps = recording.steps()
  expect recording.advance(1.2).is_empty() and recording.steps() == steps
}

test "a game of half an hour has few stills, and one within 20 seconds of any moment" {
  set_time_limit(120s)
  var recording = Recording(Game(Level { ..small_ring, moon_start: 1.5 }, 1))
  for _ in 0..90_000 { _ = recording.advance(1.5) }
  expect recording.stills.size <= 128
  for step in 0..=90_000 by 333 { expect 0 <= step - recording.still_by(step).step < 1000 }
}
