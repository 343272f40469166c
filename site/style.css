@import "stet/look";

@palette { color: #17697a }

:root {
  --radius: 10px;
  --font-heading: ui-rounded, "Trebuchet MS", var(--font-sans);
  --ink: #17394a;
  --paper: #fffaf0;
  --good: #23794a;
  --bad: #c73e22;
}

main {
  display: grid;
  grid-template-columns: minmax(0, 1fr) 21rem;
  height: 100dvh;
  background: var(--paper);
  color: var(--ink);
}

/* The stage */

.stage {
  position: relative;
  overflow: hidden;
  background: #8fb862;
  user-select: none;
}

.stage > * { position: absolute }
.stage canvas { inset: 0; width: 100%; height: 100%; touch-action: none }
.can-grab { cursor: grab }
.grabbing { cursor: grabbing }

h1 {
  inset: 1rem auto auto 1.4rem;
  font-size: clamp(1.2rem, 3vw, 2.2rem);
  margin: 0;
  font-weight: 800;
  pointer-events: none;
}

/* The panel */

aside {
  display: flex;
  flex-direction: column;
  gap: 1.2rem;
  padding: 1.1rem 1.2rem;
  overflow-y: auto;
}

aside section { display: grid; gap: 0.5rem; outline: none }
aside header, aside footer { display: flex; align-items: center; gap: 0.4rem }
aside p { margin: 0 }

aside h2 {
  margin: 0 auto 0 0;
  font-size: 0.8rem;
  font-weight: 700;
  letter-spacing: 0.08em;
  text-transform: uppercase;
}

/* This keeps its height when it's empty, so that nothing jumps when a clamp slips. */
.clamps { min-height: 10.5rem; flex-shrink: 0; align-content: start }
.clamp-chips { display: flex; flex-wrap: wrap; gap: 0.35rem }
.clamp-chip { display: flex; border: 2px solid #e4dcc8; border-radius: 2rem; background: white }
.clamp-chip:has([aria-pressed="true"]) { border-color: var(--ink) }
.clamp-chip i { width: 0.9rem; height: 0.9rem; border: 1px solid var(--ink); border-radius: 50% }

.clamp-chip button {
  display: flex;
  align-items: center;
  gap: 0.35rem;
  padding: 0.25rem 0.5rem;
  border-radius: 2rem;
  background: none;
  text-transform: capitalize;
}

.slider { grid-template-columns: 3rem 1fr 3.4rem; align-items: center; gap: 0.5rem }
.slider input { width: 100%; min-width: 0 }
.slider b { text-align: end; font-variant-numeric: tabular-nums }
