// A simple shepherd, which steers behind the title and shows the tests that each ring can be won.
import ./game { Game }
import ./levels { Level }

pub type Side = inside | outside

// The orbit that's `gap` clear of one edge of the dust. It takes no notice of a few stragglers.
pub fn along_edge(game: Game, side: Side, gap: F64) -> F64 {
  outward = if side == :outside { 1.0 } else { -1.0 }
  var grains = game.dust.bodies.map(body => (body.motion.orbit, body.size()))
  grains.sort_by(((orbit, _)) => -orbit * outward)
  var passed = 0
  for (orbit, size) in grains {
    passed += size
    if passed * 10 >= game.dust.total { return orbit + gap * outward }
  }

  game.moon_orbit
}

// Plays a layout with one press at the start, until it's over or `seconds` have passed.
pub fn parked(level: Level, seed: Int, orbit: F64, seconds: F64) -> Game {
  var game = Game(level, seed)
  while game.status() == :growing and game.seconds < seconds { _ = game.advance(orbit) }
  game
}
