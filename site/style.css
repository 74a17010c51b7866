@import "stet/look";

@palette { color: #ffd678; gray: cool }

:root {
  --font-heading: "Iowan Old Style", "Palatino Linotype", Palatino, Georgia, serif;
  --night: #080916;
  --dusk: #0f1124;
  --hairline: #262a4a;
  --gentle: #ffd678;
  --rough: #ff7580;
  --dust: #809cff;
  --pointer: #6eff96;
}

main.dark {
  --background: var(--night);
  --popover: var(--dusk);
  --secondary: #202442;
  --accent: #2b3055;
  --border: var(--hairline);
  --muted-foreground: #a0a7cb;
  background: var(--night);
}

/* While the page settles, only what can be dragged to steer hears a press. See src/input/pointer.stet. */
.settling { touch-action: none }
.settling > * { pointer-events: none }
.settling .game :is(.sky, .cover) { pointer-events: auto }

body { background: var(--night); font-variant-numeric: tabular-nums }
h1, h2, p, dl, dd { margin: 0 }

.eyebrow, .panel h2 {
  color: var(--muted-foreground);
  font: 600 0.72rem/1.4 var(--font-sans);
  letter-spacing: 0.12em;
  text-transform: uppercase;
}

/* The ring fills the window, with a panel down one side. */

.game {
  display: grid;
  grid-template: minmax(0, 1fr) / minmax(0, 1fr) 21rem;
  height: 100dvh;
  background: var(--night);
}

.stage { position: relative }
.sky { position: absolute; width: 100%; height: 100%; touch-action: none; cursor: crosshair }
.sky canvas { display: block; width: 100%; height: 100% }

.panel {
  display: flex;
  flex-direction: column;
  gap: 1.4rem;
  padding: 1.5rem;
  overflow-y: auto;
  border-left: 1px solid var(--hairline);
  background: var(--dusk);
}

.panel section, .panel hgroup { display: grid; gap: 0.45rem }
.panel h1 { font-size: 1.9rem; font-weight: 500; line-height: 1.1 }
.panel .muted { font-size: 0.85rem }

.coach {
  position: absolute;
  inset: auto 1rem 0.9rem;
  color: #b9c2ea;
  font-size: 1rem;
  text-align: center;
  text-shadow: 0 0 0.4rem var(--night), 0 0 0.4rem var(--night);
  pointer-events: none;
}

.hint { display: block; color: white; font-weight: 500 }
.coach.gentle { color: var(--gentle) }
.coach.rough { color: var(--rough) }

.headline { color: var(--muted-foreground) }
.headline strong { color: var(--gentle); font: 500 2.6rem/1 var(--font-heading) }
.progress progress { width: 100% }
.times { display: flex; align-items: baseline; justify-content: space-between }

.loose { --share: var(--dust) }
.clumped { --share: var(--gentle) }
.lost { --share: var(--rough) }
.shares { display: flex; height: 0.5rem; overflow: hidden; border-radius: 1rem }
.shares span { background: var(--share) }
.ledger dl { display: grid; grid-template-columns: repeat(3, 1fr) }
.ledger dt { color: var(--share); font-size: 0.8rem }
.ledger dd { font-size: 1.15rem }

.collisions svg { width: 100%; border-radius: 0.4rem }
.collisions rect.slow { fill: rgb(255 214 120 / 0.08) }
.collisions rect.fast { fill: rgb(255 117 128 / 0.1) }
.collisions line { stroke: var(--muted-foreground) }
.collisions p { display: grid; grid-template-columns: 1fr auto 1fr; font-size: 0.85rem }
.stuck { color: var(--gentle); fill: currentcolor }
.shattered { color: var(--rough); fill: currentcolor; text-align: end }

.panel .controls { gap: 0.7rem; margin-top: auto }
.orbit { display: flex; align-items: center; gap: 0.6rem; color: var(--muted-foreground); font-size: 0.8rem }
.track { position: relative; display: flex; flex: 1; min-width: 0 }
.track input { flex: 1; min-width: 0 }
.track .cover { position: absolute; inset: 0; touch-action: none }
.buttons { display: grid; grid-template-columns: repeat(3, minmax(0, 1fr)); gap: 0.4rem }
.buttons button { padding-inline: 0.3rem }
.buttons.four { grid-template-columns: 4fr 5fr 4fr 4fr }
.four button { flex-direction: column; gap: 0.1rem; height: auto; padding: 0.35rem 0; font-size: 0.8rem }
.buttons.minor { grid-template-columns: none; grid-auto-flow: column; grid-auto-columns: minmax(0, 1fr) }
.minor button { flex-direction: column; gap: 0.1rem; height: auto; padding-block: 0.35rem; font-size: 0.75rem }
.buttons [aria-pressed=true] { color: var(--gentle) }
.minor [aria-pressed=true] { background: none }

.paused {
  position: absolute;
  inset: 0;
  display: grid;
  place-content: center;
  gap: 1rem;
  background: rgb(8 9 22 / 0.7);
}

.paused h2 { font: 500 2.4rem/1.2 var(--font-heading) }

/* A replay is marked on the sky, and has a timeline in place of the moon's slider. */

.replay .sky { cursor: auto; touch-action: auto }

.replay-mark {
  position: absolute;
  inset: 0.8rem auto auto 0.8rem;
  padding: 0.25rem 0.7rem;
  border-radius: 1rem;
  background: var(--gentle);
  color: var(--night);
}

.partners {
  position: absolute;
  inset: 0.8rem 0.8rem auto auto;
  color: var(--pointer);
  font-size: 0.85rem;
  line-height: 1.3;
  text-align: end;
  text-shadow: 0 0 0.4rem var(--night), 0 0 0.4rem var(--night);
}

.partners h2 { color: white; font: inherit }

.timeline { display: grid; gap: 0.15rem }
.timeline input { width: 100%; margin: 0 }
.timeline p { display: flex; justify-content: space-between; gap: 0.6rem }
.timeline time { white-space: nowrap }

/* The slider's thumb stops half its width short of each end, and so do the marks. */
.timeline svg { width: calc(100% - 1rem); height: 1rem; margin-inline: auto; fill: var(--rough) }

/* The result has a summary down one side, and the family tree beside it. */

.result {
  display: grid;
  grid-template: minmax(0, 1fr) / 21rem minmax(0, 1fr);
  height: 100dvh;
  animation: appear 0.6s;
}

@keyframes appear { from { opacity: 0 } }

.summary {
  display: flex;
  flex-direction: column;
  gap: 0.9rem;
  padding: 0.5rem 1.5rem 1.5rem;
  overflow-y: auto;
  border-right: 1px solid var(--hairline);
  background: var(--dusk);
}

.summary hgroup { display: grid; gap: 0.2rem; text-align: center }
.summary h1 { color: var(--gentle); font-size: 2.3rem; font-weight: 500; line-height: 1.1 }
.summary .ruin { gap: 0.8rem; margin-block: 3rem 1rem }
.summary .ruin h1 { color: var(--rough) }
.portrait { flex: none; align-self: center; width: min(15rem, 28dvh); margin-bottom: -1rem }

.medals { display: grid; grid-template-columns: repeat(3, 1fr); gap: 0.4rem; margin: 0; padding: 0 }

.medals li {
  display: grid;
  justify-items: center;
  align-content: start;
  padding: 0.5rem 0.25rem;
  border: 1px solid var(--hairline);
  border-radius: var(--radius);
  color: var(--muted-foreground);
  text-align: center;
}

.medals small { font-size: 0.72rem; line-height: 1.25 }
.medals .earned { border-color: rgb(255 214 120 / 0.4); color: var(--gentle) }
.earned svg { fill: currentcolor }

.figures { display: grid; gap: 0.15rem }
.figures div { display: flex; justify-content: space-between }
.figures div:nth-child(3) { margin-top: 0.4rem }
.figures .cause { padding-inline-start: 1rem; color: var(--muted-foreground); font-size: 0.9em }
.figures div:last-child { padding-top: 0.2rem; border-top: 1px solid var(--hairline) }
.figures dt { color: var(--muted-foreground); font-size: inherit }
.next { display: flex; flex-wrap: wrap; gap: 0.4rem; margin-top: auto }
.next button { flex: auto; padding-inline: 0.5rem }
.next .half { flex-basis: 45% }
.next .primary { flex-basis: 100% }

.explorer {
  display: grid;
  grid-template: auto minmax(0, 1fr) / minmax(0, 1fr) 15.5rem;
  gap: 0.8rem 1rem;
  padding: 1.5rem;
}

.explorer header { display: grid; grid-column: 1 / -1; grid-template-columns: 1fr auto; gap: 0.2rem 1rem }
.explorer h2 { font: 500 1.7rem/1.2 var(--font-heading) }
.explorer header button { grid-area: 1 / 2 }
.told { display: grid; grid-column: 1 / -1; color: #b9c2ea }
.told span, .told::before, .told::after { grid-area: 1 / 1 }
.told::before { content: attr(data-invitation) }
.told::after { content: attr(data-longest) }
.told::before, .told::after, .explorer .unseen { visibility: hidden }
.chart { position: relative; min-height: 0; margin-bottom: 2.4rem }
.chart .zoomable-buttons { inset: calc(100% + 0.4rem) 0 auto auto }
.chart .watch { position: absolute; inset: calc(100% + 0.4rem) auto auto 0 }
.mergers { display: grid; grid-template-rows: auto minmax(0, 1fr); gap: 0.4rem }
.mergers h3 { margin: 0 }

.family-tree { display: block; width: 100% }
.family-tree path { fill: none; stroke-linecap: round }
.family-tree .grain { opacity: 0.6 }
.family-tree .dim { opacity: 0.22 }
.family-tree .tick { stroke: var(--hairline) }
.family-tree text { text-anchor: middle }
.family-tree .time { fill: var(--muted-foreground) }
.family-tree .world { fill: var(--gentle); filter: drop-shadow(0 0 10px var(--gentle)) }
.landmark { fill: white; stroke: var(--night); stroke-width: 0.19em; paint-order: stroke; cursor: pointer }
.landmark:focus:not(:focus-visible) { outline: none }
.landmark text { font-weight: 600 }
.landmark .reach { fill: transparent; stroke: none }
.landmark:hover, .landmark[aria-pressed=true] { fill: var(--gentle) }
.landmark[aria-pressed=true] .reach { stroke: var(--gentle); stroke-width: 1.5 }

/* The menu has its words on the left, and a ring being herded on the right. */

.menu { display: grid; grid-template: minmax(0, 1fr) / minmax(22rem, 30rem) minmax(0, 1fr); height: 100dvh }
.menu .stage { grid-area: 1 / 2 }
.menu .sky { cursor: auto; touch-action: auto }

.welcome {
  display: grid;
  grid-area: 1 / 1;
  grid-auto-rows: max-content;
  align-content: safe center;
  gap: 1.4rem;
  padding: 1.5rem 1rem 1.5rem 3.5rem;
  overflow-y: auto;
}

.welcome hgroup { display: grid; gap: 0.8rem }
.welcome h1 { max-width: 6em; color: var(--gentle); font-size: 3.6rem; font-weight: 500; line-height: 1 }
.welcome hgroup p { color: #b9c2ea; font-size: 1.05rem }

.welcome .row { --gap: 1.2rem }

.continue { height: auto; padding: 0.7rem 0.9rem; border-radius: 0.7rem }
.continue strong { font: 500 1.2rem/1.2 var(--font-heading) }
.continue span { margin-inline-start: auto }

.rings { display: grid; gap: 0.4rem; margin: 0; padding: 0; list-style: none }
.rings li { margin: 0 }

.rings button {
  display: grid;
  grid-template-columns: auto 1fr;
  align-items: center;
  gap: 0 0.9rem;
  width: 100%;
  padding: 0.6rem 0.9rem;
  border: 1px solid var(--hairline);
  border-radius: 0.7rem;
  background: var(--dusk);
  text-align: start;
}

.rings button:hover { border-color: var(--gentle); background: var(--secondary) }
.rings strong { grid-column: 2; font: 500 1.2rem/1.2 var(--font-heading) }
.rings .about { display: grid; grid-area: 2 / 2 }
.rings small { color: var(--muted-foreground) }
.rings .emblem { grid-area: 1 / 1 / 3; width: 2.6rem; height: 2.6rem }
.best { display: flex; flex-wrap: wrap; justify-content: space-between; gap: 0 0.6rem; font-size: 0.8rem }
.stars { display: flex; gap: 0.6rem; color: var(--muted-foreground) }
.stars span { display: flex; align-items: center; gap: 0.2rem }
.stars .earned { color: var(--gentle) }
.emblem .heat { fill: rgb(255 112 56 / 0.35) }
.emblem .star { fill: #fff8e6 }

/* The kept worlds are a table, whose rows become cards in a narrow window. */

.gallery {
  display: grid;
  grid-template-columns: minmax(0, 1fr);
  align-content: start;
  gap: 1rem;
  max-width: 64rem;
  min-height: 100dvh;
  margin-inline: auto;
  padding: 1.5rem 1rem;
  outline: none;
}

.gallery > header { display: flex; align-items: center; justify-content: space-between }
.gallery h1 { color: var(--gentle); font-size: 2.3rem; font-weight: 500 }
.gallery :is(.in-pane, table, tr, th, td) { background: var(--night) }
.gallery .stars { display: inline-flex; flex-wrap: wrap; gap: 0 0.6rem; font-size: 0.8rem; white-space: nowrap }

.named {
  display: inline-flex;
  align-items: center;
  gap: 0.5rem;
  font: 500 1.2rem/1.2 var(--font-heading);
  vertical-align: middle;
}

.named:hover { color: var(--gentle) }
.miniature { width: 3.5rem; height: 3.5rem }

/* Notices keep clear of the controls, and on a phone of the sky. */
@media (min-width: 38rem) { .toasts { --toasts-inset: 0.5rem 0.5rem auto auto } }

/* Most games open so quickly that this would only flicker. */
.opening, .opening::backdrop { animation: appear 0.2s 0.3s backwards }
.opening progress { width: 100%; margin-block: 1rem }

.help { width: min(34rem, 100% - 2rem); background: var(--dusk) }
.help h2 { font: 500 1.7rem/1.2 var(--font-heading); outline: none }
.help ol { display: grid; gap: 0.5rem; padding-left: 1.2rem }
.help li { margin: 0 }
.help > * + * { margin-top: 0.8rem }

/* A short window, such as a phone on its side, keeps the two columns and has less in them. */

@media (max-height: 44rem) {
  .panel { gap: 0.9rem; padding-block: 1rem }
  .welcome { gap: 0.9rem }
  .welcome h1 { max-width: none; font-size: 2.4rem }
}

@media (max-height: 30rem) {
  .game { grid-template-columns: minmax(0, 1fr) 18rem }
  .panel .eyebrow, .panel .story { display: none }
  .panel h1 { font-size: 1.3rem }
  .ledger, .collisions { order: 1 }
  .coach { inset-block-end: 0.3rem; font-size: 0.85rem }
}

/* A narrower window puts the list of mergers under the tree. */

@media (max-width: 68rem) {
  .explorer { grid-template: auto auto 18rem / minmax(0, 1fr); align-content: start; overflow-y: auto }
  .chart { aspect-ratio: 900 / 740; min-height: auto }
  .menu { grid-template-columns: 24rem minmax(0, 1fr) }
  .welcome { padding-left: 1.5rem }
}

/* An upright phone or tablet has one column, with the controls right under the ring. */

@media (max-width: 56rem) and (orientation: portrait), (max-width: 38rem) {
  .game, .menu, .result { grid-template: auto 1fr / minmax(0, 1fr); height: auto; min-height: 100dvh }
  .game .stage { height: min(100vw + 3rem, 62dvh) }
  .game .sky { height: calc(100% - 2.6rem) }
  .coach { inset-block-end: 0.3rem; font-size: 0.9rem; line-height: 1.3 }
  .panel { gap: 0.9rem; padding: 1rem; border-top: 1px solid var(--hairline); border-left: 0 }
  .panel .controls { margin-top: 0 }
  .panel hgroup, .ledger, .collisions { order: 1 }

  .menu .stage { grid-area: 1 / 1; height: min(100vw, 38dvh) }
  .welcome { grid-area: 2 / 1; align-content: start; padding: 0 1rem 1.5rem }
  .welcome h1 { max-width: none; font-size: 2.3rem }

  .summary { border-right: 0 }
  .explorer { padding: 1rem }
}

/* A phone has no arrow keys. */

@media (pointer: coarse), (max-width: 38rem) { .hint .keys { display: none } }

@media (prefers-reduced-motion: reduce) { .result { animation: none } }
