// The slider that goes to any moment of a replay, and the marks of its losses.
import ./rules/clock { steps_until }
import ./rules/game { Game }
import ./rules/replay { losses_over_time }
import ./session
import ./words

const mark_count = 120

pub view Timeline() {
  live length = session.whole_game.seconds

  <div class="timeline">
    <Marks game={session.whole_game}/>
    <input
      type="range"
      aria-label="Timeline"
      aria-valuetext={words.clock(session.game.seconds)}
      aria-describedby="losses"
      min="0"
      max={@length}
      step="any"
      value={session.game.seconds}
      on.input={session.go_to(steps_until(value))}
    />
    <p class="muted">
      <span id="losses">{told_losses(session.whole_game)}</span>
      <time>"{words.clock(session.game.seconds)} / {words.clock(@length)}"</time>
    </p>
  </div>
}

// A mark is taller where more grains were lost, and even a single grain's can be seen.
view Marks(game: Game) {
  live spans = losses_over_time(game, mark_count)
  live most = @spans.max() else 0

  <svg viewBox="0 0 {mark_count} 10" preserveAspectRatio="none" aria-hidden="true">
    for at, grains in @spans key at {
      if grains == 0 { continue }
      height = 4.0 + 6.0 * F64(grains) / F64(@most)
      <rect x={at} y={10.0 - height} width="1" height={height}/>
    }
  </svg>
}

fn told_losses(game: Game) -> Text {
  lost = game.dust.lost
  if lost.is_empty() { return "No grain was lost" }
  (from, to) = (words.clock(lost[0].seconds), words.clock(lost[lost.size - 1].seconds))
  if from == to { "Lost grains at {from}" } else { "Lost grains from {from} to {to}" }
}
