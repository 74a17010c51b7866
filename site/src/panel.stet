// The figures beside the ring.
import ./rules/advice { advise }
import ./rules/history { Merger }
import ./session
import ./tree/story
import ./words

pub view Progress() {
  live target = session.game.level.target
  live largest = session.game.dust.largest_size()

  <section class="progress" aria-label="Progress">
    <h2>"Largest body"</h2>
    <p class="headline">
      <strong>{@largest.with_commas()}</strong>
      " of {@target.with_commas()} grains"
    </p>
    <progress aria-label="Largest body" max={@target} value={@largest}></progress>
    <p class="times">
      <span role="timer">{words.clock(session.game.seconds)}</span>
      <span class="muted">"par {words.clock(F64(session.game.level.par_seconds))}"</span>
    </p>
  </section>
}

pub view Ledger() {
  live census = session.game.dust.census()
  live total = session.game.dust.total
  live spare = @total - session.game.level.target - @census.lost

  <section class="ledger" aria-label="Where the grains are">
    <h2>"All {@total.with_commas()} grains"</h2>
    <div class="shares" aria-hidden="true">
      <span class="loose" style.flex-grow={@census.loose}></span>
      <span class="clumped" style.flex-grow={@census.clumped}></span>
      <span class="lost" style.flex-grow={@census.lost}></span>
    </div>
    <dl>
      <div class="loose"><dt>"Loose"</dt><dd>{@census.loose.with_commas()}</dd></div>
      <div class="clumped"><dt>"In clumps"</dt><dd>{@census.clumped.with_commas()}</dd></div>
      <div class="lost"><dt>"Lost"</dt><dd>{@census.lost.with_commas()}</dd></div>
    </dl>
    if @spare >= 0 {
      <p class="muted">"You can spare {@spare.with_commas()} more."</p>
    }
  </section>
}

// The latest collisions are dots on a scale of speed, with the sticking speed in the middle.
pub view Collisions() {
  live limit = session.game.dust.sticking_speed

  <section class="collisions" aria-label="Collisions">
    <h2>"Collision speeds"</h2>
    <svg viewBox="0 0 288 44" aria-hidden="true">
      <rect class="slow" width="144" height="44"/>
      <rect class="fast" x="144" width="144" height="44"/>
      for place, impact in session.scene.recent.impacts key place {
        <circle
          class={if impact.has_stuck { "stuck" } else { "shattered" }}
          cx={min(impact.speed / @limit * 144.0, 284.0)}
          cy={5.0 + F64(session.scene.recent.impacts.size - 1 - place) * 0.58}
          r="2.2"
        />
      }
      <line x1="144" x2="144" y2="44"/>
    </svg>
    <p>
      <span class="stuck">"{session.game.dust.history.mergers.size.with_commas()} stuck"</span>
      <span class="muted">"{@limit.to_fixed(0)} m/s"</span>
      <span class="shattered">"{session.game.fast_collisions.with_commas()} too fast"</span>
    </p>
  </section>
}

pub view Coach() {
  live advice = advise(session.game, session.rough_gap)

  <p class="coach {@advice.tone}" role="status">
    if not session.has_steered and session.can_steer {
      <strong class="hint">
        "Drag on the sky"
        <span class="keys">", or hold ↑ and ↓,"</span>
        " to steer the moon."
      </strong>
    }
    {@advice.words}
  </p>
}

// Names the bodies that the sky points out, for as long as it does.
pub view Partners(merger: Merger) {
  <section class="partners" aria-label="The merger that's pointed out">
    <h2>"Merger at {words.clock(merger.seconds)}"</h2>
    for side, lineage in [merger.larger, merger.smaller] key side {
      if session.game.dust.body_of(lineage) is none { continue }
      <p>{story.capitalized(story.name_of(lineage))}</p>
    }
  </section>
}
