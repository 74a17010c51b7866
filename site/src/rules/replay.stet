// A recording that's being watched, which can go to any of its moments.
import ./clock { steps_in_a_second, steps_until }
import ./game { Event, Game }
import ./history { Merger }
import ./recording { Recording, Still, is_true_to }

// A merger is watched from three seconds before it.
const lead_steps = 3 * steps_in_a_second

pub type Replay {
  pub readonly recording: Recording,
  pub readonly step: Int = 0,
  pub readonly game: Game,
}
  // However a moment was reached, it's that of an unbroken game with the recorded steering.
  claim is_true_to(Still { step: @step, game: @game }, @recording.start, @recording.aims)

pub fn Replay.new(recording: Recording) -> Replay {
  claim identical(result.recording, recording) and result.step == 0

  Replay { recording, game: recording.start }
}

pub fn Replay.is_at_end(self) -> Bool { @step == @recording.steps() }

// Takes the next recorded step, unless that was the last.
pub fn Replay.advance(edit self) -> List<Event> {
  claim identical(@recording, old @recording)
  claim @step == min(old @step + 1, @recording.aims.size)

  if @is_at_end() { return [] }
  events = @game.advance(@recording.aims[@step])
  @step += 1
  events
}

// A step that's outside the game goes to its nearer end.
pub fn Replay.go_to(edit self, step: Int) {
  claim identical(@recording, old @recording)
  claim @step == max(0, min(step, @recording.aims.size))

  goal = step.clamp(0, @recording.steps())
  still = @recording.still_by(goal)
  if not still.step <= @step <= goal { (@step, @game) = (still.step, still.game) }
  while @step < goal { _ = @advance() }
}

pub fn step_to_watch(merger: Merger) -> Int { max(steps_until(merger.seconds) - lead_steps, 0) }

// Cuts a game's time into `count` equal spans, and gives the grains that were lost in each.
pub fn losses_over_time(game: Game, count: Size) -> List<Int> {
  require count >= 1
  claim result.size == count
  claim result.sum() == game.dust.lost.sum(loss => loss.lineage.size)

  var spans = List.filled(count, 0)
  for loss in game.dust.lost {
    span = (loss.seconds / game.seconds * F64(count)).floor().to_int_clamped(0, count - 1)
    spans[span] += loss.lineage.size
  }

  spans
}
