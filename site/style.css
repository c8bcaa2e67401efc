@import "stet/look";

@palette { color: #e08a45; gray: warm }

:root {
  --glaze: #1d1210;
  --raised: #2b1b16;
  --edge: #52321f;
  --clay: #e69a58;
  --cream: #fbeed2;
  --faded: #cdb194;
  --alarm: #ff8a76;
  --font-heading: Palatino, "Palatino Linotype", Georgia, serif;
  --radius: 8px;
}

body, .game { background: #140c0a; color: var(--cream) }

/* The picture takes all the height that the header and the line of advice leave. */
.game {
  --stage-width: max(30rem, (100dvh - 7.25rem) * 4 / 3);
  display: grid;
  grid-template-columns: minmax(0, var(--stage-width)) 20rem;
  gap: 0 1rem;
  justify-content: center;
  align-content: center;
  align-items: start;
  min-height: 100dvh;
  padding: 0 1rem;
}

.game > header {
  grid-column: 1 / -1;
  display: flex;
  align-items: center;
  gap: 0.5rem;
  min-height: 3.75rem;
}

h1 { margin: 0 auto 0 0; font-size: 1.75rem; letter-spacing: 0.01em }
h1 em { color: var(--clay) }

.scoreboard { display: flex; gap: 1.5rem; margin: 0 0.75rem 0 0 }
.scoreboard div { display: flex; align-items: baseline; gap: 0.5rem }
.scoreboard dt { color: var(--faded); font-size: 0.85rem }
.scoreboard dd { margin: 0; min-width: 1.2em; font-size: 1.5rem; font-weight: 700; font-variant-numeric: tabular-nums }
.scoreboard .closing dd { color: var(--alarm) }

#bank { display: block; width: 100%; aspect-ratio: 4 / 3; border-radius: var(--radius) }

#bank.working { cursor: crosshair; touch-action: none; user-select: none }
#bank.working.over-head { cursor: grab }
#bank.working.dragging { cursor: grabbing }

section h2 {
  margin: 0.5rem 0 0;
  color: var(--clay);
  font-size: 0.9rem;
  letter-spacing: 0.12em;
  text-transform: uppercase;
}

.menu { display: grid; gap: 0.6rem }
.menu .lead { margin: 0; font: 1.15rem/1.4 var(--font-heading) }

.night {
  display: grid;
  grid-template-columns: 1fr auto;
  gap: 0.1rem 0.5rem;
  height: auto;
  padding: 0.65rem 0.9rem;
  text-align: start;
  white-space: normal;
}

.night:not(.primary) { background: var(--raised); border-color: var(--edge); color: var(--cream) }
.night:not(.primary):hover { border-color: var(--clay) }
.night strong { font: 700 1.15rem var(--font-heading) }
.night small { grid-column: 1 / -1; color: inherit; font-weight: 400 }

.instructions { display: grid; gap: 0.45rem; margin: 0; padding: 0; list-style: none; color: var(--faded) }
.instructions li { margin: 0 }
.instructions b { color: var(--cream) }

dialog { background: var(--glaze); border: 1px solid var(--edge); color: var(--cream) }
dialog h2 { font-size: 1.6rem }
dialog .instructions { margin-block: 1rem }

@media (max-width: 46rem) or (orientation: portrait) {
  .game { grid-template-columns: minmax(0, 1fr); align-content: start; row-gap: 0; padding: 0 0.5rem 1rem }
  .game > header { min-height: 3.25rem; gap: 0 }
  h1 { font-size: 1.4rem }
  header:has(.scoreboard) h1 { position: absolute; clip-path: inset(50%) }
  .scoreboard { gap: 1rem; margin-inline: 0.25rem auto }
  .menu { padding: 0.75rem 0.25rem 0 }
}
