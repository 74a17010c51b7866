// A recording that's being watched, which can go to any of its moments.
import ./game { Event, Game, step_seconds }
import ./history { Merger }
import ./recording { Recording, Still, is_true_to }

// A merger is watched from three seconds before it.
const lead_steps = 150

const steps_in_ten_seconds = 500

pub type Replay {
  pub readonly recording: Recording,
  pub readonly step: Int = 0,
  pub readonly game: Game,
}
  // However a moment was reached, it's that of an unbroken game with the recorded steering.
  claim is_true_to(Still { step: @step, game: @game }, @recording.start, @recording.aims)

pub fn Replay.new(recording: Recording) -> Replay {
  claim identical(result.recording, recording) and result.step == 0

  Replay { recording, game: recording.start }
}

pub fn Replay.is_at_end(self) -> Bool { @step == @recording.steps() }

// The orbit that the moon was heading for at this moment.
pub fn Replay.aim(self) -> F64 {
  if @step == 0 { @game.moon_orbit } else { @recording.aims[@step - 1] }
}

// Takes the next recorded step, unless that was the last.
pub fn Replay.advance(edit self) -> List<Event> {
  claim identical(@recording, old @recording)
  claim @step == min(old @step + 1, @recording.aims.size)

  if @is_at_end() { return [] }
  events = @game.advance(@recording.aims[@step])
  @step += 1
  events
}

// A step that's outside the game goes to its nearer end.
pub fn Replay.go_to(edit self, step: Int) {
  claim identical(@recording, old @recording)
  claim @step == max(0, min(step, @recording.aims.size))

  goal = step.clamp(0, @recording.steps())
  still = @recording.still_by(goal)
  if not still.step <= @step <= goal { (@step, @game) = (still.step, still.game) }
  while @step < goal { _ = @advance() }
}

// How many steps it takes for the clock to reach `seconds`. This adds them up as the clock does,
// since a division could round to a step at which 0:10 still reads as 0:09.
pub fn steps_until(seconds: F64) -> Int {
  var steps = 0, clock = 0.0
  while clock < seconds {
    clock += step_seconds
    steps += 1
  }

  steps
}

pub fn step_to_watch(merger: Merger) -> Int { max(steps_until(merger.seconds) - lead_steps, 0) }

// The step at which the clock read ten seconds less than it does after `steps`, or else the start.
pub fn step_ten_seconds_before(steps: Int, seconds: F64) -> Int {
  claim if steps <= 500 { result == 0 } else { 499 <= steps - result <= 501 }

  if steps <= steps_in_ten_seconds { return 0 }
  (step, reading) = (steps - steps_in_ten_seconds, seconds.floor() - 10.0)

  // Rounding leaves the clock a hair over 0:45 after 2,250 steps, but short of 0:35 after 1,750.
  if step < steps_until(reading) { return step + 1 }
  if step >= steps_until(reading + 1.0) { step - 1 } else { step }
}

// Cuts a game's time into `count` equal spans, and gives the grains that were lost in each.
pub fn losses_over_time(game: Game, count: Size) -> List<Int> {
  require count >= 1
  claim result.size == count
  claim result.sum() == game.dust.lost.sum(loss => loss.lineage.size)

  var spans = List.filled(count, 0)
  for loss in game.dust.lost {
    span = (loss.seconds / game.seconds * F64(count)).floor().to_int_clamped(0, count - 1)
    spans[span] += loss.lineage.size
  }

  spans
}
