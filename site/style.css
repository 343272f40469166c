@import "stet/look";

@palette { color: #17697a }

:root {
  --radius: 10px;
  --font-heading: ui-rounded, "Trebuchet MS", var(--font-sans);
  --ink: #17394a;
  --paper: #fffaf0;
  --good: #23794a;
  --bad: #c73e22;
}

main {
  display: grid;
  grid-template-columns: minmax(0, 1fr) 21rem;
  height: 100dvh;
  background: var(--paper);
  color: var(--ink);
}

/* The stage */

.stage {
  position: relative;
  container-type: size;
  overflow: hidden;
  background: #8fb862;
  user-select: none;
}

.stage > * { position: absolute }
.stage canvas { inset: 0; width: 100%; height: 100%; touch-action: none }
.can-grab { cursor: grab }
.grabbing { cursor: grabbing }

h1 {
  inset: 1rem auto auto 1.4rem;
  font-size: clamp(1.2rem, 3vw, 2.2rem);
  margin: 0;
  font-weight: 800;
  pointer-events: none;
}

.close-up, .gauges, .windsock, .coach, .victory {
  border-radius: 14px;
  background: #fffaf0ee;
  box-shadow: 0 4px 18px #17394a30;
}

.stage .close-up {
  --width: max(min(182px, 47cqw), min(36cqw, 50cqh));
  inset: 68px auto auto 16px;
  width: var(--width);
  height: clamp(0.7 * var(--width), 234px, var(--width));
  background: var(--paper);
  pointer-events: none;
}

.stage .close-up.lower { top: auto; bottom: 72px }

.instruments { inset: 1rem 1rem auto auto; display: grid; gap: 0.4rem; width: 15rem; pointer-events: none }
.gauges { display: grid; gap: 0.6rem; padding: 0.7rem 0.9rem 0.9rem }

.gauge {
  --tone: var(--bad);
  display: flex;
  flex-wrap: wrap;
  justify-content: space-between;
  gap: 0.15rem 0;
  font-variant-numeric: tabular-nums;
}

.gauge.fits { --tone: var(--good) }
.gauge > :first-child { display: flex; align-items: center; gap: 0.25rem }
.gauge b, .gauge svg { color: var(--tone) }
.bar { position: relative; width: 100%; height: 7px; border-radius: 4px; background: #e4dcc8 }
.bar div { height: 100%; border-radius: inherit; background: var(--tone) }
.bar i { position: absolute; top: -3px; width: 2px; height: 13px; background: var(--ink) }

.windsock { display: flex; align-items: center; gap: 0.6rem; padding: 0.4rem 0.7rem; background: #ffd84d }
.windsock.blowing { background: var(--bad); color: white }
.windsock div { display: grid; line-height: 1.2; white-space: nowrap }
.windsock b { font-size: 1.4em; font-variant-numeric: tabular-nums }
.windsock svg { flex: none; width: 4em; fill: white }
.windsock .cords { fill: none; stroke: var(--ink) }
.windsock .sock { fill: #f4511e; stroke: var(--ink); stroke-width: 1.5; stroke-linejoin: round }
.windsock .pole { fill: var(--ink) }

.coach {
  --tone: var(--good);
  inset: auto 1rem 1rem;
  display: flex;
  align-items: center;
  gap: 1.2rem;
  width: fit-content;
  margin-inline: auto;
  padding: 0.7rem 1.2rem;
  font-size: 1.05rem;
  pointer-events: none;
}

.coach p { margin: 0 }
.coach.pleased { background: #e6f9e0f2 }
.coach.alarmed { --tone: var(--bad); background: #ffe4dcf2; color: #92240e }
.grip { flex: 0 0 6rem; width: 6rem; font-size: 0.75rem; font-weight: 700 }

.victory {
  inset: 48% auto auto 36%;
  translate: -50% -50%;
  display: grid;
  justify-items: center;
  gap: 0.8rem;
  width: max-content;
  max-width: 92%;
  padding: 1.4rem 1.6rem;
}

.victory h2 { margin: 0; font-size: 2.2rem; font-weight: 800 }
.victory p { margin: 0 }

/* The panel */

aside {
  display: flex;
  flex-direction: column;
  gap: 1.2rem;
  padding: 1.1rem 1.2rem 0;
  scroll-padding-bottom: 4rem;
  overflow-y: auto;
}

aside section { display: grid; gap: 0.5rem; outline: none }
aside header, aside footer { display: flex; align-items: center; gap: 0.4rem }
aside p { margin: 0 }

aside h2 {
  margin: 0 auto 0 0;
  font-size: 0.8rem;
  font-weight: 700;
  letter-spacing: 0.08em;
  text-transform: uppercase;
}

.bags, .weathers, .shapes { display: grid; grid-template-columns: repeat(3, 1fr); gap: 0.4rem }

.bags button, .weathers button, .shapes li {
  display: grid;
  justify-content: center;
  justify-items: center;
  gap: 0;
  padding: 0.5rem 0;
  border: 2px solid #e4dcc8;
  border-radius: var(--radius);
  background: white;
}

:is(.bags, .weathers) [aria-pressed="true"], .shapes .current { border-color: var(--ink); background: #ffeeb8 }

.bags b, .weathers b { font-size: 0.8rem }
.weathers button { grid-auto-flow: column; align-items: center; gap: 0.35rem }
.shapes { margin: 0; padding: 0; font-size: 0.72rem }
.shapes svg { width: 3.4rem; fill: none; stroke: #a9a18c; stroke-width: 2.5; stroke-linejoin: round }
.shapes .made svg { fill: #ffb03a; stroke: var(--ink) }

/* This keeps its height when it's empty, so that nothing jumps when a clamp slips. */
.clamps { min-height: 12.3rem; flex-shrink: 0; align-content: start; scroll-margin-top: 1.1rem }

/* All four fit on one line, so that the sliders below stay put as clamps come and go. */
.clamp-chips { display: grid; grid-template-columns: repeat(4, minmax(0, 1fr)); gap: 0.2rem }
.clamp-chip { display: flex; padding-inline: 0.1rem; border: 2px solid #e4dcc8; border-radius: 2rem; background: white }
.clamp-chip:has([aria-pressed="true"]) { border-color: var(--ink) }
.clamp-chip i { width: 0.7rem; height: 0.7rem; border: 1px solid var(--ink); border-radius: 50% }

.clamp-chip button {
  display: flex;
  align-items: center;
  flex: auto;
  justify-content: center;
  gap: 0.15rem;
  padding: 0.35rem 0;
  font-size: 0.75rem;
  border-radius: 2rem;
  background: none;
  text-transform: capitalize;
}

.slider, .hoist { display: grid; grid-template-columns: 3rem 1fr 3.4rem; align-items: center; gap: 0.5rem }
:is(.slider, .hoist) > * { grid-area: auto; margin: 0 }
:is(.slider, .hoist) input { width: 100%; min-width: 0 }
:is(.slider, .hoist) b { text-align: end; font-variant-numeric: tabular-nums }

.tally { display: grid; grid-template-columns: repeat(3, 1fr); margin: 0; text-align: center }
.tally > div { display: block }
.tally dt { font-size: 0.8rem }
.tally dd { margin: 0; font-size: 1.25rem; font-weight: 700; font-variant-numeric: tabular-nums }

aside footer { position: sticky; bottom: 0; margin-top: auto; padding: 0.6rem 0; background: var(--paper) }

.help { width: min(60rem, 94vw); max-width: none }
.help .columns { --column-width: 16rem; --gap: 2rem }
.help h3 { outline: none }
.help h3, .help p { margin: 0 0 0.7rem }

/* On a phone the stage stays in view, and the panel scrolls beneath it with the clamps first. */
@media (max-width: 900px) and (orientation: portrait) {
  main { grid-template: 58dvh minmax(0, 1fr) / minmax(0, 1fr) }
  h1 { inset: 0.7rem auto auto 0.8rem; font-size: 1.1rem }
  .clamps { order: -1 }
}

@media (max-width: 900px) {
  .instruments { inset: 0.5rem 0.5rem auto auto; width: min(12.5rem, 48.5cqw) }
  .stage .close-up { top: 40px; left: 6px }
  .gauges { gap: 0.3rem; padding: 0.4rem 0.7rem 0.6rem }
  .windsock { gap: 0.4rem; padding: 0.25rem 0.4rem }
  .windsock svg { width: 3.4em }
  .instruments, .coach { font-size: 0.82rem }
  .coach { inset: auto 0.5rem 0.5rem; gap: 0.7rem; padding: 0.45rem 0.8rem }
  .grip { flex-basis: 3.5rem; width: 3.5rem }
  .victory { inset: auto auto 0.6rem 50%; translate: -50% 0; padding: 0.8rem 1rem }
}
