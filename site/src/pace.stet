// Turns the screen's frames, which come at any rate, into the game's steps, which are all alike.
import ./helm { Helm }
import ./rules/clock { step_seconds }
import ./rules/game { Event, Game }
import ./rules/motion { Motion }
import ./rules/recording { Recording }
import ./rules/replay { Replay }

// Frames that add up to a whole number of steps mustn't take one more for a rounding error.
const slack = 1e-9

// The game takes a step as soon as the frames have reached its start. So the picture is behind the
// game's clock by `lag`, which is less than a step.
pub type Pace {
  lag: F64 = 0.0,
  // This is how far the moon's orbit changed in the latest step.
  moon_stride: F64 = 0.0,
}

pub fn Pace.new() -> Pace { Pace {} }

// What one step brought, and how far the moon's orbit changed in it.
data Step { events: List<Event>, moon_stride: F64 }

// Lets a frame of `seconds` pass. Its length decides how many steps are taken, and nothing else.
// `take_step` gives none once there are no more.
fn Pace.pass(edit self, seconds: F64, take_step: fn() -> Step?) -> List<Event> {
  var events = List<Event>()
  if not seconds > 0.0 { return events }
  @lag -= seconds
  while @lag < -slack {
    if take_step() is some(step) {
      events.extend(step.events)
      @moon_stride = step.moon_stride
      @lag += step_seconds
    } else {
      // The picture has caught up with the game's end, and stays there.
      @lag = 0.0
    }
  }

  events
}

pub fn Pace.play(
  edit self,
  seconds: F64,
  edit recording: Recording,
  edit helm: Helm,
) -> List<Event> {
  // A held key moves the aim once before each step, and never between them.
  claim before Game.advance { Helm.advance.calls.size == Game.advance.calls.size + 1 }
  claim Helm.advance.calls.size == Game.advance.calls.size

  @pass(seconds, () => {
    if recording.game.status() != :growing { return none }
    from = recording.game.moon_orbit
    helm.advance()
    events = recording.advance(helm.aim)
    Step { events, moon_stride: recording.game.moon_orbit - from }
  })
}

pub fn Pace.watch(edit self, seconds: F64, edit replay: Replay) -> List<Event> {
  claim identical(replay.recording, old replay.recording)

  @pass(seconds, () => {
    if replay.is_at_end() { return none }
    from = replay.game.moon_orbit
    events = replay.advance()
    Step { events, moon_stride: replay.game.moon_orbit - from }
  })
}

// These give what the picture shows, which is the game as it was partway through its latest step.

pub fn Pace.shown_seconds(self, game: Game) -> F64 { game.seconds - @lag }

pub fn Pace.shown_moon(self, game: Game) -> F64 {
  game.moon_orbit - @moon_stride * @lag / step_seconds
}

pub fn Pace.shown(self, game: Game, motion: Motion) -> Motion {
  motion.rewound(@lag, game.moon_orbit)
}
