@import "stet/look";

@palette { color: #ffd678; gray: cool }

:root {
  --font-heading: "Iowan Old Style", "Palatino Linotype", Palatino, Georgia, serif;
  --night: #080916;
  --dusk: #0f1124;
  --hairline: #262a4a;
  --gentle: #ffd678;
  --rough: #ff7580;
  --dust: #809cff;
}

body { background: var(--night); font-variant-numeric: tabular-nums }
h1, h2, p, dl, dd { margin: 0 }

.eyebrow, .panel h2 {
  color: var(--muted-foreground);
  font: 600 0.72rem/1.4 var(--font-sans);
  letter-spacing: 0.12em;
  text-transform: uppercase;
}

/* The ring fills the window, with a panel down one side. */

.game {
  display: grid;
  grid-template: minmax(0, 1fr) / minmax(0, 1fr) 21rem;
  height: 100dvh;
  background: var(--night);
}

.stage { position: relative; display: grid; grid-template: minmax(0, 1fr) auto / minmax(0, 1fr) }
.sky { width: 100%; height: 100%; touch-action: none; cursor: crosshair }

.panel {
  display: flex;
  flex-direction: column;
  gap: 1.4rem;
  padding: 1.5rem;
  overflow-y: auto;
  border-left: 1px solid var(--hairline);
  background: var(--dusk);
}

.panel section, .panel hgroup { display: grid; gap: 0.45rem }
.panel h1 { font-size: 1.9rem; font-weight: 500; line-height: 1.1 }
.panel .muted { font-size: 0.85rem }

.coach { padding: 0.2rem 1rem 0.9rem; color: #b9c2ea; font-size: 1rem; text-align: center }
.coach.gentle { color: var(--gentle) }
.coach.rough { color: var(--rough) }

.headline { color: var(--muted-foreground) }
.headline strong { color: var(--gentle); font: 500 2.6rem/1 var(--font-heading) }
.progress progress { width: 100% }
.times { display: flex; align-items: baseline; justify-content: space-between }

.loose { --share: var(--dust) }
.clumped { --share: var(--gentle) }
.lost { --share: var(--rough) }
.shares { display: flex; height: 0.5rem; overflow: hidden; border-radius: 1rem }
.shares span { background: var(--share) }
.ledger dl { display: grid; grid-template-columns: repeat(3, 1fr) }
.ledger dt { color: var(--share); font-size: 0.8rem }
.ledger dd { font-size: 1.15rem }

.collisions svg { width: 100%; border-radius: 0.4rem }
.collisions rect.slow { fill: rgb(255 214 120 / 0.08) }
.collisions rect.fast { fill: rgb(255 117 128 / 0.1) }
.collisions line { stroke: var(--muted-foreground) }
.collisions p { display: grid; grid-template-columns: 1fr auto 1fr; font-size: 0.85rem }
.stuck { color: var(--gentle); fill: currentcolor }
.shattered { color: var(--rough); fill: currentcolor; text-align: end }

.panel .controls { gap: 0.7rem; margin-top: auto }
.orbit { display: flex; align-items: center; gap: 0.6rem; color: var(--muted-foreground); font-size: 0.8rem }
.orbit input { flex: 1; min-width: 0 }
.buttons { display: grid; grid-template-columns: repeat(3, minmax(0, 1fr)); gap: 0.4rem }
.buttons button { padding-inline: 0.3rem }

.paused {
  position: absolute;
  inset: 0;
  display: grid;
  place-content: center;
  gap: 1rem;
  background: rgb(8 9 22 / 0.7);
}

.paused h2 { font-size: 2.4rem; font-weight: 500 }
