@import "stet/look";

@palette { color: #17697a }

:root {
  --radius: 10px;
  --font-heading: ui-rounded, "Trebuchet MS", var(--font-sans);
  --ink: #17394a;
  --paper: #fffaf0;
  --good: #23794a;
  --bad: #c73e22;
}

main {
  display: grid;
  grid-template-columns: minmax(0, 1fr) 21rem;
  height: 100dvh;
  background: var(--paper);
  color: var(--ink);
}

/* The stage */

.stage {
  position: relative;
  overflow: hidden;
  background: #8fb862;
  user-select: none;
}

.stage > * { position: absolute }
.stage canvas { inset: 0; width: 100%; height: 100%; touch-action: none }
.can-grab { cursor: grab }
.grabbing { cursor: grabbing }

h1 {
  inset: 1rem auto auto 1.4rem;
  font-size: clamp(1.2rem, 3vw, 2.2rem);
  margin: 0;
  font-weight: 800;
  pointer-events: none;
}
