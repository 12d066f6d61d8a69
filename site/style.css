@import "stet/look";

@palette { color: #7cc7ee; gray: cool }

:root {
  --font-size: 14px;
  --serif: "Iowan Old Style", "Palatino Linotype", Palatino, Georgia, serif;
  --space: #04060b;
  --backing: color-mix(in srgb, var(--space) 80%, transparent);
  --thin-backing: color-mix(in srgb, var(--space) 70%, transparent);
  --panel: #0b1019;
  --line: #1d2735;
  --ice: #9fd6f5;
  --rust: #d98a5b;
  background: var(--panel);
}

/* The page's layout */

.observatory {
  display: grid;
  grid-template:
    "masthead stage    notebook" auto
    "controls stage    notebook" minmax(0, 1fr)
    "controls timeline notebook" auto / 18.5rem minmax(0, 1fr) clamp(19rem, 24vw, 26rem);
  height: 100dvh;
  min-height: 34rem;
  background: var(--panel);
}

.masthead { grid-area: masthead; padding: 1.25rem 1.25rem 0 }
.masthead h1 { font: 500 1.4rem/1.2 var(--serif); letter-spacing: -0.01em }
.masthead p { margin-top: 0.4rem }
.masthead p:not(.alert) { color: var(--muted-foreground) }

.controls, .notebook {
  display: flex;
  flex-direction: column;
  gap: 1rem;
  padding: 1.25rem;
  overflow-y: auto;
}

.controls { grid-area: controls; gap: 0.75rem; padding-block: 1rem }
.notebook { grid-area: notebook }

/* The controls */

.slider { grid-template-columns: 1fr auto; gap: 0.15rem }
.slider input, .slider small { grid-column: 1 / -1; width: 100%; margin: 0 }
.slider .reading { color: var(--ice); font-variant-numeric: tabular-nums }
.presets, .whole-moon { display: grid; grid-template-columns: 1fr 1fr; gap: 0.4rem }
.eras [aria-pressed="true"] { box-shadow: inset 0 0 0 1px var(--ice); color: var(--ice) }
.controls > * + * { padding-top: 0.75rem; border-top: 1px solid var(--line) }
.looks .segmented { display: flex; width: 100% }
.looks .segmented button { flex: 1 }
.keepsakes { display: grid; grid-template-columns: 1fr 1fr; gap: 0.4rem }
.keepsakes .ghost { grid-column: 1 / -1 }
.whole-moon > :not(.small) { grid-column: 1 / -1 }
.whole-moon > :last-child { margin-top: 0.4rem }

.eras, .eras .stack { --gap: 0.55rem }
.eras [role="tablist"] { gap: 0 }
.eras [role="tab"] { flex: auto; justify-content: center; padding-inline: 0; font-size: 0.8rem }
.eras [role="tabpanel"] { padding: 0 }
.eras [role="tabpanel"] > button { width: 100% }
.eras h2 { margin: 0; font: 500 1.1rem/1.25 var(--serif) }
.eras header { display: flex; flex-wrap: wrap; align-items: center; justify-content: space-between }
.eras header > p { width: 100%; margin: 0; font-size: 0.8rem }

.menu-title { margin: 0.4rem; text-align: center }

/* The ages run down the columns, as the arrow keys do. */
.age-menu { display: grid; grid: repeat(6, 2.6rem) / auto-flow 3rem }
.age-menu [role="menuitem"] { justify-content: center }

/* These colors are the ones in paint/lens.stet. */
.key { display: flex; flex-wrap: wrap; justify-content: space-between; gap: 0.15rem }

.key::before {
  content: "";
  width: 100%;
  height: 0.5rem;
  border-radius: 1rem;
  background: var(--ramp);
}

.key small { width: 100% }
.key-ages { --ramp: linear-gradient(to right, #5445bf, #e65973, #ffeb66) }
.key-strain { --ramp: linear-gradient(to right, #2e496e, #4d7ab8 40%, #ffc261 40%, #f25433) }

/* The stage and its picture */

.stage {
  grid-area: stage;
  position: relative;
  border-inline: 1px solid var(--line);
  background: var(--space);
}

.frame {
  position: absolute;
  inset: 0;
  display: flex;
  flex-direction: column;
  align-items: center;
  justify-content: center;
  padding: 0;
  container-type: size;
}

canvas { display: block; width: 100%; aspect-ratio: 2; contain: size }
.frame canvas { cursor: grab; touch-action: none; outline-offset: -2px }
.frame canvas:active { cursor: grabbing }
.frame .globe { height: 100cqh; aspect-ratio: auto }

/* Enter picks the scar that's in this sight. */
.frame:has(.globe:focus-visible)::after {
  content: "";
  position: absolute;
  inset: calc(50% - 10px);
  border: 2px solid white;
  border-radius: 50%;
  box-shadow: 0 0 0 2px var(--space);
  pointer-events: none;
}

.frame .map, .meridians { width: min(100cqw, 200cqh - 18rem) }
.frame .map { touch-action: pan-y }

.meridians {
  display: grid;
  grid-template-columns: 1fr 2fr 2fr 2fr 1fr;
  margin: 0;
  padding: 0.3rem;
  font-size: 0.8rem;
  text-align: center;
  color: var(--muted-foreground);
}

.meridians :first-child { text-align: left }
.meridians :last-child { text-align: right }

/* The words on the stage, whose dark backings keep them readable over the globe */

.stage [role="tablist"] {
  position: absolute;
  z-index: 1;
  inset: 0.7rem auto auto 0.7rem;
  padding-inline: 0.6rem;
  border-radius: 6px 6px 0 0; /* The rule along the bottom would curl up a round corner. */
  background: var(--backing);
}

.stage hgroup {
  position: absolute;
  z-index: 1;
  inset: auto auto 0.5rem 0.5rem;
  padding: 0.3rem 0.6rem;
  border-radius: 6px;
  pointer-events: none;
}

.stage h2 { font: italic 400 2rem/1.1 var(--serif) }
.stage hgroup p { margin: 0; color: #c3cedb; font-variant-numeric: tabular-nums }

/* The moon's name and counts share a backing, except beside the unzoomed globe. That would hide
   more of it than the words do, so there each line has a close-fitting one, as a hint does. */
.stage:not(.unzoomed) hgroup { background: var(--thin-backing) }

.stage.unzoomed hgroup > *, .hint {
  width: fit-content;
  border-radius: 3px;
  background: var(--backing);
  box-shadow: 0 0 0 2px var(--backing);
}

.hint {
  position: absolute;
  inset: 0.8rem 1rem auto auto;
  margin: 0;
  font-size: 0.8rem;
  color: var(--muted-foreground);
  pointer-events: none;
}

/* While the keys are on the globe, their hint replaces the pointer's, until it's zoomed. */
.hint.for-keys, .stage:has(.globe:focus-visible) .hint:not(.for-keys) { visibility: hidden }
.stage.unzoomed:has(.globe:focus-visible) .hint.for-keys { visibility: visible }
@media (width < 40rem) { .hint { display: none } }

.names-switch { position: absolute; inset: auto 0.3rem 0.1rem auto; padding: 0.7rem }

/* The time bar */

.time-bar {
  grid-area: timeline;
  display: grid;
  grid-template:
    "key  track ." 1.5rem
    "play track age" auto / 9.2rem minmax(0, 1fr) 6.5rem;
  align-items: center;
  gap: 0 1rem;
  padding: 0.7rem 1.1rem;
  border: solid var(--line);
  border-width: 1px 1px 0;
}

.time-bar > button { grid-area: play; width: 9.2rem }

.chart-key {
  grid-area: key;
  display: flex;
  gap: 0.8rem;
  margin: 0;
  font-size: 0.8rem;
  color: var(--muted-foreground);
}

.chart-key span::before {
  content: "";
  display: inline-block;
  width: 0.6rem;
  height: 0.6rem;
  margin-right: 0.3rem;
}

.for-cracks::before { background: var(--rust) }
.for-craters::before { background: var(--ice) }

.age {
  grid-area: age;
  margin: 0;
  text-align: right;
  white-space: nowrap;
  color: var(--muted-foreground);
}

.age strong { font: 1.4rem var(--serif); color: var(--foreground) }

.track { --age: calc((100% - 16px) / 24); grid-area: track; position: relative }

/* Each era is over the bars of its ages. */
.era-strip { display: flex; width: calc(24 * var(--age)); margin-left: calc(8px + var(--age) / 2) }

.era-strip button {
  flex-basis: 0;
  display: grid;
  place-content: center;
  min-width: 0;
  height: 1.5rem;
  min-height: 0;
  padding: 0;
  border-radius: 3px 3px 0 0;
  box-shadow: inset 0 0 0 1px var(--panel);
  background: #222e3f;
  color: #c3cedb;
  font-size: 0.65rem;
  white-space: nowrap;
  container-type: inline-size;
}

.era-strip button:hover { background: #33445c }
.era-strip button:focus-visible { z-index: 1 }

.era-strip button[aria-pressed="true"] {
  box-shadow: inset 0 0 0 1px var(--panel), inset 0 3px var(--foreground);
  background: #4b6486;
  color: white;
}

/* A narrow era shows just its start, or nothing if even that won't fit. */
.era-strip span { display: none }
@container (width >= 2.3rem) { .era-strip .span { display: block } }
@container (0.85rem <= width < 2.3rem) { .era-strip .start { display: block } }

/* The slider reaches up over the chart, so that a press on a bar goes to its age. */
.track input {
  position: relative;
  display: block;
  box-sizing: content-box;
  width: 100%;
  height: 1.25rem;
  min-height: 0;
  margin: 0;
  padding: 2.2rem 0 0;
  border-radius: 0; /* The thumb is at the bottom, where round corners would clip it. */
  background: none;
  cursor: pointer;
}

/* Each bar's middle is over the middle of the slider's 16px thumb. */
.track svg {
  position: absolute;
  left: calc(8px - var(--age) / 2);
  width: calc(25 * var(--age));
  max-width: none;
  height: 2.1rem;
}

.track .selected-era { fill: var(--foreground); opacity: 0.12 }
.track .cracks { fill: var(--rust) }
.track .craters { fill: var(--ice) }
.track .future { opacity: 0.22 }

/* The notebook */

.inset {
  flex: none;
  width: 100%;
  padding: 0;
  overflow: hidden;
  border-radius: 6px;
  background: var(--space);
  cursor: zoom-in;
}

.chronicle { --gap: 0.65rem; outline: none }
.chronicle header { display: flex; align-items: start; justify-content: space-between }
.chronicle h2 { font: 500 1.25rem/1.25 var(--serif) }
.chronicle header h2 { color: #3fe0bf }
.chronicle h3 { margin-top: 0.4rem; font-size: 0.9rem; color: var(--muted-foreground) }
.chronicle ol { margin: 0 -0.4rem; padding: 0; list-style: none }
.chronicle li { margin: 0 }

.chronicle li button {
  display: grid;
  grid-template-columns: 1.7rem 1fr auto;
  align-items: baseline;
  gap: 0.4rem;
  width: 100%;
  padding: 0.3rem 0.4rem;
  border-radius: 4px;
  text-align: left;
}

.chronicle li button:hover { background: var(--line) }
.turn { color: var(--rust); font-size: 0.85em; font-variant-numeric: tabular-nums }
.crater .turn { color: var(--ice) }

/* Smaller screens, where the page scrolls and the stage has the whole width */

@media (width < 68rem) {
  .observatory {
    grid-template:
      "masthead masthead" auto
      "stage    stage" auto
      "timeline timeline" auto
      "controls notebook" auto / minmax(0, 1fr) minmax(0, 1fr);
    height: auto;
  }

  .masthead { padding-block: 0.9rem }
  .stage { height: clamp(24rem, 70svh, 100vw + 5rem) }

  /* The globe takes every touch, so some of the window has to be left to scroll by. */
  .stage:has(.globe) { max-height: calc(100svh - 3.5rem) }
  .stage, .time-bar { border-inline: 0 }
  .time-bar { border-bottom-width: 1px }
}

@media (width < 40rem) {
  /* The stage is tall enough for the moon's name to fit under the globe. */
  .stage { height: calc(100vw + 7.5rem) }

  .observatory {
    grid-template:
      "masthead" auto
      "stage" auto
      "timeline" auto
      "controls" auto
      "notebook" auto / minmax(0, 1fr);
  }

  /* A story is read beside its feature, so it moves up above the controls. */
  .observatory:has(.chronicle header) {
    grid-template-areas: "masthead" "stage" "timeline" "notebook" "controls";
  }

  .observatory:has(.chronicle header) .inset { display: none }
  .names-switch { inset: 0.55rem 0 auto auto }
  .time-bar { grid-template: "key key" "track track" "play age" / auto minmax(0, 1fr); gap: 0.5rem }
}
