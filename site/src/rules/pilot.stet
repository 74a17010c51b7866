// A simple shepherd, which steers behind the title, and plays the games that the rings are tuned
// by.
import ./forecast
import ./game { Game }
import ./levels { Level }

pub type Side = inside | outside

// The orbit that's `gap` clear of one edge of the dust. It takes no notice of a few stragglers,
// which are the nearest `percent` of the grains.
pub fn along_edge(game: Game, side: Side, gap: F64, percent: Int = 10) -> F64 {
  outward = if side == :outside { 1.0 } else { -1.0 }
  var grains = game.dust.bodies.map(body => (body.motion.orbit, body.size()))
  grains.sort_by(((orbit, _)) => -orbit * outward)
  var passed = 0
  for (orbit, size) in grains {
    passed += size
    if passed * 100 >= game.dust.total * percent { return orbit + gap * outward }
  }

  game.moon_orbit
}

// Plays a layout with one press at the start, until it's over or `seconds` have passed.
pub fn parked(level: Level, seed: Int, orbit: F64, seconds: F64) -> Game {
  var game = Game(level, seed)
  while game.status() == :growing and game.seconds < seconds { _ = game.advance(orbit) }
  game
}

// A way to herd, with the red band `clearance` away from all but `percent` of the grains. One who
// slips goes to the dust's edge at the time `slips_at`, and stays there for a second.
pub data Herder { clearance: F64 = 0.02, percent: Int = 10, slips_at: F64? = none }

// The moon takes up to 0.4 seconds of this to get there.
const slip_seconds = 1.4

// Plays a layout for up to five minutes, by following the edge on whose side the moon starts.
pub fn herded(level: Level, seed: Int, herder: Herder = Herder {}) -> Game {
  side = if level.moon_start < level.bands[0].inner { Side.inside } else { Side.outside }
  gap = forecast.rough_gap(level.sticking_speed) + herder.clearance
  var game = Game(level, seed), edge = level.moon_start
  while game.status() == :growing and game.seconds < 300.0 {
    is_slipping = herder.slips_at is some(from) and from <= game.seconds < from + slip_seconds
    if not is_slipping { edge = along_edge(game, side, 0.0, percent: herder.percent) }
    aim = if is_slipping { edge } else if side == :outside { edge + gap } else { edge - gap }

    // It looks five times a second.
    for _ in 0..10 { _ = game.advance(aim) }
  }

  game
}
