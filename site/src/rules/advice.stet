// What a shepherd most needs to hear just now.
import ./dust { Cause }
import ./game { Game, outer_limit }

// This much beyond the rough band, the moon still raises ripples that are worth having.
const gentle_width = 0.11

pub table Advice | words: Str                                         | tone: Literal {
  too_far        | "The dust can barely feel you. Steer closer, until the red band is at its edge." | "calm"
  gentle         | "Gentle ripples. Follow the edge as it gives way." | "gentle"
  too_close      | "Too close! Dust in the red band is stirred hard enough to grind itself away." | "rough"
  near_heat      | "The dust is close to the fire. Herd it outward, from its inner edge." | "rough"
  near_dark      | "The dust is close to the dark. Herd it inward, from its outer edge." | "rough"
  rivals         | "Two great clumps share an orbit, so neither gains. Dip closer as one goes by." | "calm"
  grown          | "A world is born!"                                 | "gentle"
  ruined         | "Too much dust has been lost."                     | "rough"
}

pub fn advise(game: Game, rough_gap: F64) -> Advice {
  match game.status() {
    :grown => return :grown
    :ruined => return :ruined
    :growing => {}
  }

  // A few stragglers aren't worth a warning.
  plenty = game.dust.total / 25
  moon = game.moon_orbit
  if grains_near(game, moon, rough_gap - 0.015) > plenty { return :too_close }

  // A moon on the star's side drives the dust away from the heat, but a growing heat follows it.
  is_closing_in = moon > game.heat() + 0.1 or game.level.heat_growth > 0.0
  if is_closing_in and grains_near(game, game.heat(), 0.035) > plenty { return :near_heat }

  if moon < outer_limit - 0.1 and grains_near(game, outer_limit, 0.13) > plenty {
    return :near_dark
  }

  if has_rivals(game) { return :rivals }
  if grains_near(game, moon, rough_gap + gentle_width) > plenty { :gentle } else { :too_far }
}

// What to do differently after a game that lost the most dust to this cause.
pub table lesson(cause: Cause) -> Str {
  :heat      => "The heat took the most. Herd the dust outward, from its inner edge, before it gets there."
  :dark      => "The dark took the most. Herd the dust inward, from its outer edge, before it gets there."
  :collision => "Fast collisions took the most. Stay further off, with the dust outside the red band."
}

fn grains_near(game: Game, orbit: F64, within: F64) -> Int {
  game.dust.bodies.sum(body => if (body.motion.orbit - orbit).abs() < within {
    body.size()
  } else {
    0
  })
}

// Two clumps that would make the world are on orbits so alike that they'd take minutes to meet.
fn has_rivals(game: Game) -> Bool {
  great = game.dust.bodies.filter(body => body.size() * 4 >= game.level.target)
  [first, second, ..] = great.sorted_by(body => -body.size())[..] else return false
  first.size() + second.size() >= game.level.target
    and (first.motion.orbit - second.motion.orbit).abs() < 0.012
}
