import ./levels { Band }
import ./medals
import ./recording { small_ring, wandering }

pub fn restored(kept: Kept, rings: [Level]) -> Recording {
  var restoring = Restoring(kept, rings: rings)
  while not restoring.is_done() { restoring.advance(70) }
  restoring.finish()
}

// Parks the moon until the game is over or `seconds` have passed.
pub fn parked(level: Level, layout: Int, orbit: F64, seconds: F64) -> Recording {
  var recording = Recording(Game(level, layout))
  while recording.game.status() == :growing and recording.game.seconds < seconds {
    _ = recording.advance(orbit)
  }

  recording
}

test "a game that's saved at any moment and played on is the unbroken game" (layout: u16, at: u8) {
  (whole, moments) = wandering(layout, 300)
  (part, _) = wandering(layout, at)
  var again = restored(json.decode<Kept>(json.encode(kept_of(part))), [small_ring])
  is_the_same = again.game == moments[part.steps()]
  for aim in whole.aims[part.steps()..] { _ = again.advance(aim) }
  ends_the_same = again == whole
  expect is_the_same and ends_the_same
}

test "a game that went back opens as it stood, and still knows how often" {
  var (recording, _) = wandering(1, 600)
  expect recording.go_back(400) and recording.go_back(100)
  for _ in 0..200 { _ = recording.advance(0.95) }
  again = restored(json.decode<Kept>(json.encode(kept_of(recording))), [small_ring])
  is_the_same = again == recording
  expect is_the_same and again.times_back == 2
}

test "a parked moon is saved as one stint" {
  expect kept_of(parked(small_ring, 1, 0.9, 1.99)).course == [Stint { aim: 0.9, steps: 100 }]
  expect kept_of(parked(small_ring, 1, 0.9, 0.0)).course == []
}

test "a game doesn't open once its ring has been retuned or has gone" {
  kept = kept_of(wandering(1, 300).0)
  ring = each(
    Level { ..small_ring, sticking_speed: 34.0 },
    Level { ..small_ring, target: 91 },
    Level { ..small_ring, target: 2 },
    Level { ..small_ring, heat: 0.51 },
    Level { ..small_ring, heat_growth: 0.001 },
    Level { ..small_ring, moon_start: 0.91 },
    Level { ..small_ring, bands: [Band { inner: 0.701, lanes: 3 }] },
    Level { ..small_ring, title: "Another" },
  )

  expect restored(kept, [ring]) fails Flaw.plays_differently
}

test "a world keeps its medals when its ring has a new par and a new story" {
  ring = Level { ..small_ring, target: 5, par_seconds: 60 }
  world = parked(ring, 1, 0.95, 60.0)
  again = restored(kept_of(world), [Level { ..ring, par_seconds: 0, story: "Retold." }])
  expect medals.earned(world.game).has(:swift)
  expect medals.earned(again.game) == medals.earned(world.game)
}

test "a game with another layout or other steering doesn't open, and nor does one that runs on" {
  kept = kept_of(parked(small_ring, 1, 0.75, 60.0))
  stint = kept.course[0]
  altered = each(
    Kept { ..kept, layout: 2 },
    Kept { ..kept, course: [] },
    Kept { ..kept, course: [Stint { ..stint, aim: 0.7500001 }] },
    Kept { ..kept, course: [Stint { ..stint, steps: stint.steps - 1 }] },
    Kept { ..kept, course: [Stint { ..stint, steps: Int.max_value() }] },
    Kept { ..kept, course: [stint, Stint { aim: 1.0, steps: 1 }] },
  )

  expect restored(altered, [small_ring]) fails Flaw.plays_differently
}

// If this fails, players' kept games will no longer open. That's right only if the game has
// changed.
test "a game that this version saved still opens" {
  text = `{"ring":"First Light","layout":7,"par_seconds":95,"course":[{"aim":1.1,"steps":300}],"fingerprint":2737688643}`
  opened = restored(json.decode<Kept>(text), levels)
  expect opened.game.fast_collisions > 0 and opened.times_back == 0
}
