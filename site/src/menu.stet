// The first screen, where a ring is chosen while a pilot herds another in the background.
import icons { Icon }
import ./help
import ./opening
import ./paint/colors
import ./records { Record }
import ./rules/levels { Level, levels }
import ./session
import ./sky { Sky }
import ./stars { Stars }
import ./unfinished
import ./words

pub view Menu() {
  <div class="menu">
    <div class="stage"><Sky/></div>
    <div class="welcome">
      <hgroup>
        <h1>"Shepherd of the Dust"</h1>
        <p>
          "Steer a small moon along the edge of a dusty ring. Touching the dust only scatters it, "
          "so gather a world with your passing gravity alone."
        </p>
      </hgroup>
      if unfinished.saved_text is not none { <Continue/> }
      <ol class="rings" aria-label="Rings">
        for number, level in levels key number { <Ring number={number} level={level}/> }
      </ol>
      <div class="row">
        <button on.click={session.show_worlds()}><Icon name={icons.earth}/>"Worlds"</button>
        <button class="link" on.click={help.open()}>"How to play"</button>
      </div>
    </div>
  </div>
}

view Continue() {
  <button
    class="primary continue"
    aria-label="Continue"
    aria-describedby="about-unfinished"
    on.click={opening.continue_game()}
  >
    <Icon name={icons.play}/>
    <strong>"Continue"</strong>
    <span id="about-unfinished">
      if unfinished.saved_game is some(saved) {
        "{saved.game.ring} at {words.clock(saved.seconds)}"
      } else {
        "A damaged game"
      }
    </span>
  </button>
}

view Ring(number: Int, level: Level) {
  <li>
    <button
      class="plain"
      aria-label="Play {level.title}"
      aria-describedby="about-ring-{number}"
      autofocus={number == session.level_number}
      on.click={opening.begin(number)}
    >
      <Emblem level={level}/>
      <strong>{level.title}</strong>
      <span class="about" id="about-ring-{number}">
        <small>
          "Gather {level.target.with_commas()} of {level.grain_count().with_commas()} grains"
        </small>
        if records.record_for(level.title) is some(record) { <Best record={record}/> }
      </span>
    </button>
  </li>
}

view Best(record: Record) {
  <span class="best">
    <Stars medals={record.medals}/>
    <time>{words.clock(F64(record.best_seconds))}</time>
  </span>
}

// A plan of the ring, with its bands and its heat.
view Emblem(level: Level) {
  <svg class="emblem" viewBox="-1.25 -1.25 2.5 2.5" aria-hidden="true">
    <circle class="heat" r={level.heat}/>
    <circle class="star" r="0.2"/>
    for place, band in level.bands key place {
      <circle
        r={band.middle()}
        fill="none"
        stroke="{colors.of_dust(band.middle()).for_markup()}"
        stroke-width={band.width()}
      />
    }
  </svg>
}
