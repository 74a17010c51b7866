// What the picture shows besides the game itself.
import ./afterglow { Afterglow }
import ./pace { Pace }
import ./rules/game { Event, Game }
import ./rules/recording { Entry }

const ending_seconds = 2.0

pub data Scene {
  pace: Pace = Pace(),
  recent: Afterglow = Afterglow {},
  // This runs from 0 to 1 while a game is ending.
  ending_share: F64 = 0.0,
}

// The scene for a jump to `step`, at which the game that wrote this log stood as `game`.
pub fn Scene.at(log: [Entry], step: Int, game: Game) -> Scene {
  Scene { recent: Afterglow.recalled(log, step, game.moon_orbit) }
}

// Lets a frame pass, whose steps brought these events and left the game as `game`.
pub fn Scene.advance(edit self, seconds: F64, game: Game, events: [Event]) {
  shown = events.map(event => Event { ..event, at: @pace.shown(game, event.at) })
  @recent.advance(seconds, game.moon_orbit, shown)
}

// Gives true once a game's last moment has been shown for long enough.
pub fn Scene.linger(edit self, seconds: F64) -> Bool {
  @ending_share += seconds / ending_seconds
  @ending_share >= 1.0
}
