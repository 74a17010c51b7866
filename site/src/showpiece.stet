// The ring that a pilot herds behind the menu.
import ./rules/forecast
import ./rules/game { Game }
import ./rules/levels { Level, levels }
import ./rules/pilot

pub const level = Level { ..levels[3], heat: 0.5, moon_start: 1.36, target: 900 }

pub fn is_still() -> Bool { Window.matches_media("(prefers-reduced-motion: reduce)") }

// The orbit that the pilot steers for.
pub fn aim(game: Game) -> F64 {
  pilot.along_edge(game, :outside, forecast.rough_gap(level.sticking_speed) + 0.02)
}
