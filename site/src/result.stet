// The screen that ends a game, with the world or what's left of the attempt.
import browser
import icons { Icon }
import ./opening
import ./paint/portrait
import ./rules/advice
import ./rules/family { Ancestor, family_of }
import ./rules/game { Game }
import ./rules/levels { levels }
import ./rules/medals { Medal, most_fast_collisions }
import ./session
import ./tree/explorer { Explorer }
import ./words
import ./worlds

const portrait_pixels = 480.0

pub view Result(game: Game, times_back: Int) {
  live family = game.dust.largest().map(body => family_of(game.dust.history, body.lineage))

  <div class="result">
    // In a short window, the focused button would scroll the world out of sight.
    <section
      class="summary"
      aria-label="Result"
      on.mount={
        await next_draw()
        element.scroll_to(0, 0)
      }
    >
      if @family is some(ancestors) and game.status() == :grown {
        <World game={game} family={ancestors}/>
      } else {
        <Ruin game={game}/>
      }
      <Figures game={game}/>
      if times_back > 0 {
        <p class="went-back muted">"Went back {words.how_often(times_back)}"</p>
      }
      <Next game={game}/>
    </section>
    if @family is some(ancestors) and ancestors.size > 1 {
      <Explorer
        title={
          if game.status() == :grown { "Family tree" } else { "Family tree of the largest body" }
        }
        family={ancestors}
        first_picked={session.picked}
        on.watch={session.watch(merger: value)}
      />
    } else {
      <p class="empty">"No clump is left, so there's no family tree."</p>
    }
  </div>
}

view Next(game: Game) {
  live ring = session.level_number
  live next = if game.status() == :grown { levels.get(@ring + 1) } else { none }

  <div class="next">
    if @next is some(level) {
      <button class="primary" autofocus on.click={opening.begin(@ring + 1)}>
        "Next ring: {level.title}"
      </button>
    } else {
      <button class="primary" autofocus on.click={opening.begin(@ring)}>"Play it again"</button>
    }
    <button class="half" on.click={session.watch()}>"Watch"</button>
    <button class="half" on.click={opening.begin(@ring, layout: game.layout)}>"Same layout"</button>
    if @next is not none {
      <button on.click={opening.begin(@ring)}>"Play it again"</button>
    }
    if game.status() == :grown { <button on.click={session.show_worlds()}>"Worlds"</button> }
    <button on.click={session.show_menu()}>"All rings"</button>
  </div>
}

view World(game: Game, family: List<Ancestor>) {
  live size = game.dust.largest_size()
  live name = worlds.name_of(game)

  <canvas
    class="portrait"
    role="img"
    aria-label="Portrait of {@name}"
    width={portrait_pixels}
    height={portrait_pixels}
    on.mount={
      if element.get_context("2d") is some(pen) {
        portrait.paint_portrait(pen, portrait_pixels, family)
      }
    }
  ></canvas>
  <hgroup>
    <p class="eyebrow">"A world is born"</p>
    <h1>{@name}</h1>
    <p class="verdict">
      "{@size.with_commas()} grains, joined by {(@size - 1).with_commas()} mergers"
    </p>
  </hgroup>
  <ul class="medals">
    for medal in Medal.all {
      is_earned = medals.earns(game, medal)
      <li class.earned={is_earned}>
        <Icon name={if is_earned { icons.star } else { icons.star_off }}/>
        <strong>{medal.title}</strong>
        <span class="sr-only">
          if is_earned { ", earned: " } else { ", not earned: " }
        </span>
        <small>{condition(medal, game)}</small>
      </li>
    }
  </ul>
}

fn condition(medal: Medal, game: Game) -> Text {
  match medal {
    :swift => "Within {words.clock(F64(game.level.par_seconds))}"
    :gentle => "At most {most_fast_collisions} fast collisions"
    :thrifty => "No grain lost"
  }
}

view Ruin(game: Game) {
  live left = game.dust.total - game.dust.census().lost

  <hgroup class="ruin">
    <p class="eyebrow">{game.level.title}</p>
    <h1>"The ring is spent"</h1>
    <p class="verdict">
      "A world needs {game.level.target.with_commas()} grains, and the ring is down to {@left.with_commas()}."
    </p>
    <p class="peak">
      "The largest body there ever was had {game.dust.largest_ever().with_noun("grain", "grains")}."
    </p>
    <p class="lesson">{advice.lesson(game.dust.toll().greatest())}</p>
  </hgroup>
}

view Figures(game: Game) {
  live census = game.dust.census()
  live largest = game.dust.largest_size()
  live toll = game.dust.toll()
  live causes = [
    ("To the heat", @toll.heat),
    ("To the dark", @toll.dark),
    ("To collisions", @toll.collision),
  ]
  live figures = [
    ("Time", words.clock(game.seconds)),
    ("Fast collisions", game.fast_collisions.with_commas()),
    ("In the largest body", @largest.with_commas()),
    ("Elsewhere in the ring", (@census.loose + @census.clumped - @largest).with_commas()),
    ("Lost", @census.lost.with_commas()),
  ]

  <dl class="figures">
    for (label, figure) in @figures key label { <div><dt>{label}</dt><dd>{figure}</dd></div> }
    for (label, grains) in @causes key label {
      <div class="cause"><dt>{label}</dt><dd>{grains.with_commas()}</dd></div>
    }
    <div><dt>"All grains"</dt><dd>{game.dust.total.with_commas()}</dd></div>
  </dl>
}
