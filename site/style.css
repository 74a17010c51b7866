@import "stet/look";

@palette { color: #ffd678; gray: cool }

:root {
  --font-heading: "Iowan Old Style", "Palatino Linotype", Palatino, Georgia, serif;
  --night: #080916;
}

body { background: var(--night) }

.game { display: grid; height: 100dvh; background: var(--night) }
.stage { position: relative; min-width: 0; min-height: 0 }
.sky { position: absolute; inset: 0; width: 100%; height: 100%; touch-action: none; cursor: crosshair }
