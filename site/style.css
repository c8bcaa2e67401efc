@import "stet/look";

/* There are three layouts. Most of this file is the wide one, and the other two are at its end.

   Layout     The panel                      When
   Upright    is compact, below the picture  a portrait window, or any that's under 35.5rem wide
   Sideways   is compact, beside it          any other that's at most 34rem high
   Wide       is full size, beside it        the rest

   35.5rem is the 568 pixels of the smallest phone on its side, which has to keep its controls beside
   the picture. The panel is also compact in any window that's at most 36rem wide. That limit is the
   older one, and the two differ only for a nearly square window of 568 to 576 pixels, which gets the
   wide layout with a compact panel.

   The header makes room by limits of its own, which are beside its other rules.

   The page says which screen is showing by two classes on .game. It's `on-shift` at work, in a pause
   and at the report, and `in-week` at the stall and through a week's night. The menu has neither. */

@palette { color: #e08a45; gray: warm }

:root {
  --glaze: #1d1210;
  --raised: #2b1b16;
  --edge: #52321f;
  --clay: #e69a58;
  --cream: #fbeed2;
  --faded: #cdb194;
  --alarm: #ff8a76;
  --font-heading: Palatino, "Palatino Linotype", Georgia, serif;
  --radius: 8px;
}

body, .game { background: #140c0a; color: var(--cream) }

/* The picture takes all the height that the header and the line of advice leave. */
.game {
  --stage-width: calc((100dvh - 7.25rem) * 4 / 3);
  display: grid;
  grid-template-columns: minmax(0, var(--stage-width)) 20rem;
  gap: 0 1rem;
  justify-content: center;
  align-content: center;
  align-items: start;
  min-height: 100dvh;
  padding: 0 1rem;
}

.game > header {
  --figure-size: 1.5rem;
  --figure-gap: 1.5rem;
  --label-size: 0.85rem;
  --label-gap: 0.5rem;
  grid-column: 1 / -1;
  display: flex;
  align-items: center;
  gap: 0.5rem;
  min-height: 3.75rem;
}

h1 { margin: 0 auto 0 0; font-size: 1.75rem; letter-spacing: 0.01em }
h1 em { color: var(--clay) }

.scoreboard { display: flex; gap: var(--figure-gap); margin: 0 0.75rem 0 0 }
.scoreboard div { display: flex; align-items: baseline; gap: var(--label-gap) }
.scoreboard dt { color: var(--faded); font-size: var(--label-size) }
.scoreboard dd { margin: 0; min-width: 1.2em; font-size: var(--figure-size); font-weight: 700; font-variant-numeric: tabular-nums }
.scoreboard .closing dd { color: var(--alarm) }
.of-week { padding-inline-end: 1.25rem; border-inline-end: 1px solid var(--edge); white-space: nowrap }

/* The header makes room in four steps as the window shrinks, and a later step wins over an earlier.
   First, a week's figures take the title's place. */
@media (width <= 74rem), (height <= 45rem) {
  .in-week h1 { position: absolute; clip-path: inset(50%) }
  .of-week { margin-inline-end: auto; padding: 0; border: 0 }
}

/* Second, a single shift's do too, and all figures are smaller. */
@media (orientation: portrait), (width <= 40rem), (width <= 46rem) and (height > 34rem) {
  :is(.on-shift, .in-week) h1 { position: absolute; clip-path: inset(50%) }
  .scoreboard { margin-inline: 0.25rem auto }
  .game > header { --figure-size: 1.25rem; --figure-gap: 0.75rem; --label-gap: 0.3rem }
}

/* Third, a week's are smaller still, since a night has twice as many. */
@media (width <= 54rem), (height <= 34rem) {
  .in-week > header { --figure-size: 1.05rem; --figure-gap: 0.7rem; --label-gap: 0.25rem }
}

/* Last, on the smallest phones, all are that small, and so are their labels. */
@media (width <= 22rem), (orientation: landscape) and (width <= 40rem) {
  .game > header { --figure-size: 1.05rem; --figure-gap: 0.5rem; --label-size: 0.75rem }
}

.lost-night { grid-column: 1 / -1; margin: 0 0 0.5rem; padding: 0.3rem 0.7rem; border: 1px solid var(--alarm); border-radius: var(--radius); background: var(--raised) }

#bank { display: block; width: 100%; aspect-ratio: 4 / 3; border-radius: var(--radius) }

#bank.working { cursor: crosshair; touch-action: none; user-select: none }
#bank.working.over-head { cursor: grab }
#bank.working.dragging { cursor: grabbing }

section h2 {
  margin: 0.5rem 0 0;
  color: var(--clay);
  font-size: 0.9rem;
  letter-spacing: 0.12em;
  text-transform: uppercase;
}

.menu { display: grid; gap: 0.6rem }
.menu .lead { margin: 0; font: 1.15rem/1.4 var(--font-heading) }

.night {
  display: grid;
  grid-template-columns: 1fr auto;
  gap: 0.1rem 0.5rem;
  height: auto;
  padding: 0.65rem 0.9rem;
  text-align: start;
  white-space: normal;
}

.night:not(.primary) { background: var(--raised); border-color: var(--edge); color: var(--cream) }
.night:not(.primary):hover { border-color: var(--clay) }
.night strong { font: 700 1.15rem var(--font-heading) }
.night small { grid-column: 1 / -1; color: inherit; font-weight: 400 }

.best { display: flex; align-items: center; gap: 0.3rem; font-size: 0.8rem }
.night.primary .laurels { color: rgb(0 0 0 / 0.25) }
.night.primary .laurels .won { color: var(--glaze) }
.best-week { margin: 0; color: var(--faded); font-size: 0.85rem }

.instructions { display: grid; gap: 0.45rem; margin: 0; padding: 0; list-style: none; color: var(--faded) }
.instructions li { margin: 0 }
.instructions b { color: var(--cream) }

.advice {
  height: 1.5em;
  margin: 0.6rem 0;
  color: var(--faded);
  font: italic 1.1rem/1.4 var(--font-heading);
  text-align: center;
}

/* These match the colors in art/brush.stet. */
.gobble { --head: #ffcf40 }
.twig { --head: #6fdc96 }
.doze { --head: #93bcff }

.panel, .heads { display: grid; gap: 0.5rem }

.head {
  position: relative;
  display: grid;
  grid-template-columns: 4rem minmax(0, 1fr);
  gap: 0.15rem 0.75rem;
  padding: 0.55rem 0.7rem;
  border: 2px solid transparent;
  border-radius: var(--radius);
  background: var(--raised);
  text-align: start;
}

.head:hover { border-color: var(--edge) }
.head[aria-pressed="true"] { border-color: var(--head); background: color-mix(in srgb, var(--head) 12%, var(--raised)) }
.portrait { width: 4rem; height: 4rem; border-radius: 50% }
.head .portrait { grid-row: span 3; align-self: center }
.name { display: flex; align-items: baseline; gap: 0.5rem; white-space: nowrap }
.name strong { color: var(--head); font: 700 1.2rem var(--font-heading) }
.name small { margin-inline-end: auto; color: var(--faded) }
.doing { overflow: hidden; text-overflow: ellipsis; white-space: nowrap }

/* This sits on the card's edge, so that a strike takes no room. */
.head .strike { position: absolute; top: -0.55rem; left: 0.4rem; padding: 0 0.35rem; border-radius: 4px; background: var(--alarm); color: var(--glaze); line-height: 1.25 }
.head .strike:empty { display: none }

/* A call for help is set smaller, so that all of it shows and the buttons below don't move. */
.doing.long { overflow: visible; font-size: 0.75rem; line-height: 1lh; white-space: normal }

.gauges { display: grid; grid-template-columns: 1fr 1fr; gap: 0.75rem }
.gauge { display: grid; grid-template-columns: 1fr auto; color: var(--faded); font-size: 0.75rem }
.gauge.low { --head: var(--alarm); color: var(--alarm) }
.bar { grid-column: 1 / -1; height: 5px; border-radius: 3px; background: #140c0a; overflow: hidden }
.bar span { display: block; height: 100%; background: var(--head) }

.orders { display: grid; grid-template-columns: repeat(5, 1fr); gap: 0.35rem }

.orders button {
  flex-direction: column;
  gap: 0.15rem;
  height: auto;
  min-height: 3rem;
  padding: 0.45rem 0;
  border: 1px solid var(--head);
  background: var(--raised);
  color: var(--head);
}

.orders button:disabled { border-color: var(--edge); color: var(--faded) }
.orders button:enabled:hover { background: var(--edge) }

.orders.with-peace { grid-template-columns: repeat(5, minmax(0, 1fr)) minmax(0, 1.65fr); gap: 0.2rem }
/* Its height comes from the row, so that its coming and going moves nothing. */
.orders .peace { contain: size; padding: 0 }
.orders .peace:enabled { --head: var(--cream) }
.orders .peace:disabled { opacity: 0.7 }
.peace > span { display: flex; align-items: center; gap: 0.15rem }
.peace small { color: inherit; font-size: 0.75rem; font-weight: 400 }

.braid {
  display: grid;
  grid-template-columns: 1fr auto;
  align-items: center;
  gap: 0.35rem;
  padding: 0.6rem 0.7rem;
  border-radius: var(--radius);
  background: var(--raised);
}

#braid { width: 100%; max-width: 22rem; aspect-ratio: 300 / 64 }
.braid h2 { margin: 0; letter-spacing: 0.06em }
.braid button { min-height: 2.75rem }
.braid-record { grid-column: 1 / -1; display: grid; align-content: start; gap: 0.35rem }
.braid :is(canvas, ol, p) { margin: 0; color: var(--faded); font-size: 0.8rem }
.braid ol { display: grid; grid-template: repeat(3, 1.15rem) / 1fr 1fr; grid-auto-flow: column; padding: 0 }
.braid li { margin: 0; list-style-position: inside }
.braid li:last-child { color: var(--cream); font-weight: 700 }

.stall > header { display: flex; align-items: center; justify-content: space-between; gap: 0.5rem }
.stall > header h2 { margin: 0; color: var(--cream); font: 700 1.3rem var(--font-heading); letter-spacing: 0; text-transform: none }
.stall > header p { margin: 0; color: var(--faded); font-size: 0.85rem }
.stall .instructions { gap: 0; font-size: 0.8rem }
.stall .braid ol { grid-template-rows: repeat(3, auto) }
.stall .braid small { color: var(--faded) }

.customer {
  display: grid;
  grid-template-columns: 2.75rem minmax(0, 1fr) auto;
  gap: 0 0.6rem;
  padding: 0.5rem;
  border-radius: var(--radius);
  background: var(--raised);
}

.customer .portrait { grid-row: span 2; width: 2.75rem; height: 2.75rem }
.customer .name { grid-column: span 2; justify-content: space-between }
.customer .strike { text-align: end; white-space: normal }
.customer .orders { grid-column: 1 / -1; grid-template-columns: repeat(4, minmax(0, 1fr)); margin-top: 0.4rem }
.customer .orders button { gap: 0; min-height: 2.75rem; padding: 0.2rem 0; line-height: 1.2 }
.customer .orders small { color: inherit; font-size: 0.75rem; font-weight: 400 }
.customer .gauge { align-content: start }
.lessons { display: grid; align-content: center; color: var(--head); font-size: 0.75rem; line-height: 1.1 }
.strike { color: var(--alarm); font-size: 0.75rem; font-weight: 700 }

dialog { background: var(--glaze); border: 1px solid var(--edge); color: var(--cream) }
dialog h2 { font: 700 1.6rem var(--font-heading) }
dialog .instructions { margin-block: 1rem }

/* The buttons stay in view, or focusing one would scroll a tall dialog past its top. */
dialog:has(footer) { padding-bottom: 0 }
dialog footer { position: sticky; bottom: 0; margin-top: 0.75rem; padding-block: 0.75rem 1.25rem; background: var(--glaze) }

.report { width: min(38rem, 100vw - 1rem); max-width: none }
.report header { display: flex; align-items: center; justify-content: space-between; gap: 1rem }
.report hgroup p { margin: 0; color: var(--clay); font-weight: 700; letter-spacing: 0.12em; text-transform: uppercase }
.report h2, .report h3 { margin: 0; font-family: var(--font-heading) }
.report h3 { font-size: 1.3rem }
.report footer { flex-wrap: wrap }

.laurels { display: inline-flex; color: #6b4a35; font-size: 1.1rem }
.laurels .won { color: #ffcf40 }
.laurels .won svg { fill: #7d5c12 }
.report .laurels { font-size: 1.9rem }

.tally { display: grid; grid-template-columns: repeat(4, 1fr); gap: 0.75rem; margin: 1rem 0; padding: 0.9rem 0; border-block: 1px solid var(--edge) }
.tally div { display: grid; align-content: space-between }
.tally dt { color: var(--faded); font-size: 0.85rem }
.tally dd { margin: 0; font-size: 1.5rem; font-weight: 700 }
.tally .total dd { color: var(--clay) }
@media (orientation: portrait) { .tally { grid-template-columns: 1fr 1fr } }

.quota { margin: 0 0 0.9rem; font-weight: 700 }
.quota.missed { color: var(--alarm) }
.report .strike { margin: 0; font-size: 0.95rem }
.report .strike + .feelings { margin-top: 0.9rem }

.ending hgroup { margin-bottom: 1rem }
.ending h2 { color: var(--cream); font-size: 1.6rem; letter-spacing: 0; text-transform: none }
.ending > p { margin: 0.6rem 0 0 }
.ending :is(th, td) { background: var(--raised); padding: 0.25rem min(0.75rem, 1.2vw); white-space: normal }
.ending th { height: 2rem }
.ending td { height: 2.625rem }

.complaint { margin: 0.15rem 0 0.9rem; color: var(--faded); font: italic 1.05rem var(--font-heading) }
.feelings { display: grid; grid-template-columns: repeat(3, minmax(0, 1fr)); gap: 0.5rem; margin: 0; padding: 0 }

.feelings li {
  display: flex;
  flex-direction: column;
  align-items: center;
  gap: 0.15rem;
  margin: 0;
  padding: 0.75rem 0.6rem;
  border: 2px solid transparent;
  border-radius: var(--radius);
  background: var(--raised);
  text-align: center;
}

.feelings .neglected { border-color: var(--head) }
.feelings .portrait { width: 5rem; height: 5rem }
.feelings strong { color: var(--head); font: 700 1.2rem var(--font-heading) }
.feelings small { color: var(--faded) }
/* "Helped with 17" has to fit on one line, in a third of a phone's width. */
.feelings span { font-size: min(1em, 3.3vw); white-space: nowrap }
/* The graphs stay level, though only a head who helped has a second line. */
.feelings span:last-of-type { margin-bottom: auto }
.feelings svg { width: 100%; height: 3rem; margin-block: 0.25rem; overflow: visible; background: var(--glaze) }
.feelings svg * { fill: none; vector-effect: non-scaling-stroke }
.feelings polyline { stroke: var(--head); stroke-width: 2; stroke-linejoin: round }
.feelings line { stroke: var(--faded); stroke-dasharray: 1 4 }

/* The compact panel, which the sideways and upright layouts share, has the heads side by side. */
@media (orientation: portrait), (width <= 36rem), (height <= 34rem) {
  .game > header { min-height: 3rem; gap: 0 }
  h1 { font-size: 1.4rem }
  .advice { height: 2.8em; margin: 0.4rem 0; font-size: 0.95rem }
  .advice:empty, .panel kbd, .name small { display: none }
  .heads { grid-template-columns: repeat(3, minmax(0, 1fr)); gap: 0.35rem }
  .head { grid-template-columns: 1.5rem minmax(0, 1fr); align-items: center; gap: 0.1rem 0.25rem; padding: 0.35rem 0.3rem 0.25rem }
  .head .portrait { grid-row: auto; width: 1.5rem; height: 1.5rem }
  .name strong { font-size: 1rem }
  /* Every card keeps room for three lines, which the longest words need. */
  .doing, .doing.long { grid-column: 1 / -1; min-height: 3lh; font-size: 0.75rem; line-height: 1.2; white-space: normal }
  .gauges { grid-column: 1 / -1; grid-template-columns: 1fr; gap: 0.1rem; line-height: 1.1 }
  .feelings .portrait { width: 3.5rem; height: 3.5rem }

  /* A shift takes just the window, since nobody can scroll against the clock. The controls get their
     room first, then the picture, and the advice and the braid's record have what's left over. */
  .game.on-shift { height: 100dvh; grid-template-rows: max-content 1fr; align-items: stretch; padding-bottom: 0.25rem }
  .on-shift .panel { grid-template-rows: auto auto 1fr; gap: 0.3rem }
  .on-shift .orders button { min-height: 2.75rem; gap: 0; padding: 0; font-size: 0.875rem }
  .on-shift .braid { grid-template-rows: auto 1fr; row-gap: 0; max-height: 14rem; padding-block: 0; padding-inline-end: 0 }
  .on-shift .braid-record { align-self: stretch; container: braid-record / size }
  .on-shift #braid { width: min(100% - 0.7rem, (100cqh - var(--list-height, 5.6rem)) * 300 / 64) }
  @container braid-record (height < 8.1rem) { .braid :is(ol, p) { display: none } #braid { --list-height: 0rem } }
  @container braid-record (height < 2.5rem) { #braid { display: none } }

  /* A short window has less room for words, in either layout. */
  @media (height <= 34rem) {
    .advice { height: 1.4em; margin: 0.2rem 0; font-size: 0.8rem; line-height: 1.1 }
    .stall .braid :is(ol, p) { display: none }
  }
}

/* Sideways. */
@media (orientation: landscape) and (width >= 35.5rem) and (height <= 34rem) {
  .game {
    --stage-width: calc((100dvh - 5.25rem) * 4 / 3);
    grid-template-columns: minmax(0, var(--stage-width)) 19rem;
    align-content: start;
    column-gap: 0.5rem;
    padding-inline: 0.5rem;
  }
}

/* Upright. */
@media (orientation: portrait), (width < 35.5rem) {
  .game { grid-template-columns: minmax(0, 1fr); align-content: start; padding: 0 0.5rem 1rem }
  .menu { padding: 0.75rem 0.25rem 0 }
  .report { padding-inline: 0.75rem }

  /* During a night, the week's figures get a line of their own, under the shift's. */
  .in-week > header { flex-wrap: wrap }
  .in-week .of-shift { flex: 1 1 0; min-width: 0 }
  .on-shift .of-week { order: 1; width: 100%; margin-block: 0 0.2rem }
  .scoreboard dd { line-height: 1.15 }

  /* The picture and the advice share a row, in which the advice gives way first. */
  .game.on-shift { grid-template-rows: max-content minmax(8rem, calc(75vw + 3.1rem)) 1fr }
  .on-shift .stage { display: grid; grid-template-rows: auto 1fr; margin-bottom: 0.55rem; container-type: size }
  .on-shift #bank { width: min(100%, 100cqh * 4 / 3); margin-inline: auto }
  .on-shift .advice-room { container: advice-room / size }
  @container advice-room (height < 3.25rem) { .advice { margin: 0.2rem 0; font-size: 0.8rem; line-height: 1.1 } }
  @container advice-room (height < 2rem) { .advice { display: none } }
}
