@import "stet/look";

@palette { color: #45bdf5 }

:root {
  --abyss: #030814; /* index.html has this as its theme-color too. */
  --sheet: #08172e;
  --glass: #0a1c36d0;
  --rim: #6fc8f555;
  --faint-rim: #6fc8f533;
  --ink: #dcebf7;
  --quiet: #92abc6;
  --pink: #ff7ac8;
  --gold: #ffe2a6;
}

html, body {
  overflow: hidden;
  overscroll-behavior: none;
  background: var(--abyss);
}

main {
  --edge: 1.75rem;
  --dial: 9.5rem;
  --serif: "Iowan Old Style", "Palatino Linotype", Palatino, Georgia, "Liberation Serif", serif;
  position: fixed;
  inset: 0;
  color: var(--ink);
  background: none;
  -webkit-user-select: none;
  user-select: none;
  -webkit-tap-highlight-color: transparent;
}

canvas {
  position: absolute;
  inset: 0;
  width: 100%;
  height: 100%;
}

/* Fingers here push the squid. Once the page is zoomed in, though, a pinch has to bring it back. */
canvas, .dial, .rubber button, .pop-now { touch-action: none }
.zoomed-in :is(canvas, .dial, .rubber button, .pop-now) { touch-action: pinch-zoom }

canvas.over-squid { cursor: grab }
canvas.over-squid:active { cursor: grabbing }

/* Words and figures lie over the sea, and let a finger through to it. */
hgroup, .hint, .figures {
  position: absolute;
  margin: 0;
  pointer-events: none;
  text-shadow: 0 0 6px var(--abyss), 0 1px 14px var(--abyss);
}

hgroup { top: var(--edge); left: var(--edge) }
h1 { font: 400 1.75rem/1.2 var(--serif); letter-spacing: 0 }
hgroup p { margin: 0; font: italic 1rem var(--serif); color: var(--quiet) }

.hint {
  inset: auto 15.5rem var(--edge);
  font: italic 1.35rem/1.3 var(--serif);
  text-align: center;
  text-wrap: balance;
}

.figures {
  right: var(--edge);
  bottom: var(--edge);
  display: flex;
  flex-direction: column;
  gap: 0.35rem;
  width: 11.5rem;
  font-size: 0.875rem;
  font-variant-numeric: tabular-nums;
}

.figures > div { position: relative; display: flex; flex-wrap: wrap; justify-content: space-between }
.figures dt { color: var(--quiet); font: inherit }
.figures dd { margin: 0 }
.figures .detail { display: flex; justify-content: end; width: 100%; color: var(--quiet); font-size: 0.75rem; white-space: nowrap }
.figures .new :is(dt, dd) { color: var(--gold) }
.figures .stored { padding-bottom: 0.8rem }

.bar { position: absolute; inset: auto 0 0.3rem; height: 4px; border-radius: 2px; background: #ffffff22 }
.bar span { display: block; height: 100%; border-radius: inherit; background: var(--pink) }

/* The dial's buttons, the rubber's button and "Pop now" share one look. */
.seat button, .rubber button, .pop-now {
  border: 1px solid var(--rim);
  border-radius: 1.25rem;
  background: var(--glass);
  color: inherit;
  font-size: 0.8125rem;
}

/* "Pop now" has no hover, since its rim shows whether it's lit. */
.seat button:hover, .rubber button:hover { border-color: #9fe2ff }

.dial { position: absolute; bottom: var(--edge); left: var(--edge); width: var(--dial); aspect-ratio: 1 }
.seat { position: absolute; width: 26%; aspect-ratio: 1; translate: -50% -50% }
.seat.hub { top: 50%; left: 50%; width: 36% }

.seat button {
  position: absolute;
  inset: 0;
  display: grid;
  place-content: center;
  width: 100%;
  height: 100%;
  min-height: 0;
  padding: 0;
  overflow: hidden;
  border-radius: 50%;
  cursor: pointer;
}

.seat span { position: relative }
.seat .gauge { position: absolute; inset: auto 0 0; background: #45bdf566 }
.seat.flipped button { border-color: var(--pink); background: #3a1550; box-shadow: 0 0 12px #ff7ac866 }
.seat.flipped .gauge { background: #b02c80 }

.tools { position: absolute; top: var(--edge); right: var(--edge); display: flex; gap: 0.25rem }
.tools .icon { border-radius: 50%; color: var(--quiet) }
.tools svg { width: 1.35rem; height: 1.35rem }

/* Its size is fixed, so that a longer label moves nothing. */
.rubber button {
  width: 9.5rem;
  height: 100%;
  padding: 0 0.25rem;
  line-height: 1.1;
  white-space: normal;
}

.pop-now {
  position: absolute;
  bottom: calc(var(--edge) + var(--dial) + 0.75rem);
  left: var(--edge);
  display: grid;
  place-content: center;
  width: var(--dial);
  height: 2.5rem;
  min-height: 0;
  padding: 0;
  line-height: 1.05;
  text-align: center;
  white-space: normal;
  cursor: pointer;
}

.pop-now[aria-disabled="false"] {
  border-color: var(--pink);
  background: var(--pink);
  box-shadow: 0 0 14px #ff7ac888;
  color: var(--abyss);
  font-weight: 600;
}

.pop-now[aria-disabled="true"] {
  border-color: var(--faint-rim);
  box-shadow: none;
  color: var(--quiet);
  font-weight: 400;
  opacity: 1;
  cursor: default;
}

/* A tooltip may lie over a control, and lets a press through to it. */
.tip { pointer-events: none }

.toasts { --toasts-inset: calc(var(--edge) + 3.25rem) var(--edge) auto auto }
.toast { border: 1px solid var(--rim); background: var(--sheet); color: var(--gold) }

.help, .logbook { border: 1px solid var(--faint-rim); background: var(--sheet); color: inherit }
.help h2, .logbook h2 { font: 400 1.5rem var(--serif); outline: none }
.help dl { display: grid; grid-template-columns: auto 1fr; gap: 0.6rem 1rem; margin-block: 1rem 1.25rem }
.help dt, .logbook dt { color: var(--pink); font: inherit }
.help dd, .logbook dd { margin: 0 }

.logbook h3 { margin: 0.75rem 0 0.25rem; color: var(--quiet); font: italic 1rem var(--serif) }
.logbook p { margin: 0; font-size: 0.8125rem; line-height: 1.3; color: var(--quiet) }
.logbook dl { display: grid; grid-template-columns: repeat(3, 1fr); margin: 0 0 0.4rem }
.logbook .prize { color: var(--gold) }
.logbook ul { display: grid; gap: 0.4rem; margin: 0 0 1rem; padding: 0 }
.logbook li { display: grid; grid-template-columns: min(5.5rem, 19vw) 1fr; gap: 0.75rem; align-items: center; margin: 0 }
.logbook strong { display: block; color: var(--ink) }
.logbook svg { width: 100%; border-radius: 0.5rem; background: var(--abyss) }
.logbook path { fill: none; stroke: currentColor; stroke-width: 2; stroke-linecap: round; stroke-linejoin: round }
.logbook circle { fill: #ffffff }
.logbook .unmet svg { background: #1b3a5e }
.logbook .unmet path { fill: var(--abyss); stroke: var(--abyss); stroke-width: 5 }

@media (max-width: 760px), (max-height: 480px) {
  main { --edge: 0.9rem; --dial: 8.5rem }
  h1 { font-size: min(1.25rem, 5.4vw); line-height: 2.25rem }
  hgroup p { display: none }
  .hint { font-size: 1.05rem; inset-inline: 11.5rem }
  .tools { top: 0.65rem; right: 0.4rem }
  .figures { width: min(9.75rem, 44vw); gap: 0.15rem; font-size: 0.8125rem; line-height: 1.35 }

  /* On the smallest phone, this is all the room that there is beside the squid's arms. */
  .pop-now { bottom: calc(var(--edge) + var(--dial) + 0.1rem); left: 0.25rem; width: 2.5rem; font-size: 0.75rem }
}

/* On a phone, the title makes room for the tools. */
@media (max-width: 560px) {
  hgroup { top: 0.65rem; right: 14rem; display: grid; align-items: center; height: 2.5rem }
  h1 { font-size: min(1.25rem, 4.4vw); line-height: 1.05 }
  .tools { gap: 0 }
  .rubber button { width: 5.25rem; font-size: 0.75rem }
  .help, .logbook { padding: 0.9rem 1rem }
  .toasts { --toasts-inset: auto 0.4rem 0.4rem auto; width: calc(100vw - 10rem) }
  .help { font-size: 0.875rem }
}

/* There's no room for the hint between the dial and the figures. `margin_under_hint`, in
   src/arrow.stet, keeps the arrow below it here, so change the two together. */
@media (max-width: 560px), (max-width: 760px) and (orientation: portrait) {
  .hint { inset: 3.6rem var(--edge) auto }
}

/* "Pop now" is level with the hint, which makes room for it. */
@media (max-width: 560px) and (max-height: 319px) {
  .hint { left: 3.25rem; font-size: 0.875rem }
}
