@import "stet/look";
@palette { color: #c2304f; gray: warm }

html, body { margin: 0; height: 100%; overflow: hidden; }
main { position: fixed; inset: 0; display: flex; color: #3d2a24; background: #fffaf2; }

.stage { position: relative; flex: 1; min-width: 0; min-height: 0; background: #27333f; }
canvas { position: absolute; inset: 0; width: 100%; height: 100%; touch-action: none; cursor: crosshair; }

.caption {
  position: absolute;
  inset: auto 0.5rem 0.6rem;
  width: fit-content;
  margin: 0 auto;
  padding: 0.3rem 1rem;
  border-radius: 1rem;
  text-align: center;
  font-variant-numeric: tabular-nums;
  background: #fffaf2;
  box-shadow: 0 2px 8px #0005;
  pointer-events: none;
}

aside {
  z-index: 1;
  flex: none;
  display: grid;
  align-content: start;
  grid-template-columns: minmax(0, 1fr);
  gap: 0.8rem;
  width: 21rem;
  padding: 1rem 1.1rem;
  overflow-y: auto;
  box-shadow: 0 0 18px #0004;
}

aside section { display: grid; gap: 0.45rem; padding-top: 0.7rem; border-top: 1px solid #eadbc8; }
aside header p { margin: 0.2rem 0 0; color: #75594c; }
h1, h2 { margin: 0; font-family: Georgia, serif; }
h1 { font-size: 1.55rem; font-style: italic; color: #b02545; }
h2 { font-size: 1rem; }

.segmented { display: flex; width: 100%; }
.segmented button { flex: 1; }
.tools button { flex: auto; padding-inline: 0.3rem; }
.buttons { display: grid; grid-template-columns: repeat(3, minmax(0, 1fr)); gap: 0.3rem; }
.buttons button { padding-inline: 0; }
.spread { display: flex; align-items: center; justify-content: space-between; }

/* These three have to share one line, even beside a scroll bar. */
.piping { gap: 0.3rem; white-space: nowrap; }
.piping label { margin-inline-end: auto; }
.piping button { padding-inline: 0.25rem; }

.slider { display: flex; align-items: center; gap: 0.6rem; }
.slider input { flex: 1; min-width: 0; }
.slider span { width: 3.6rem; white-space: nowrap; text-align: end; font-variant-numeric: tabular-nums; }

.swatches { display: grid; grid-template-columns: repeat(10, minmax(0, 1fr)); gap: 0.2rem; }
.swatches button { border-radius: 50%; transition: scale 0.1s; }
.swatches button:hover { scale: 1.15; }
.swatches button:active { scale: 0.95; }
.swatches [aria-pressed="true"] { box-shadow: 0 0 0 2px #fffaf2, 0 0 0 4px #3d2a24; }

.swatch {
  display: block;
  width: 100%;
  aspect-ratio: 1;
  border-radius: 50%;
  background-image: radial-gradient(circle at 33% 28%, #fffd 7%, #fff0 24%);
  box-shadow: inset -1px -2px 4px #0003, 0 1px 2px #0005;
}

/* The queue keeps its height, so that the controls below it stay put as batches come and go. */
.queue {
  position: relative;
  display: flex;
  gap: 0.7rem;
  height: 2.3rem;
  margin: 0;
  padding: 0 0.6rem;
  overflow-x: auto;
  scrollbar-width: thin;
  border-radius: 0.5rem;
  background: #f3e7d7;
}

.queue li { flex: none; display: flex; align-items: center; gap: 0.25rem; margin: 0; font-variant-numeric: tabular-nums; }
.queue .swatch, .totals .swatch { flex: none; width: 1rem; }

.match { display: flex; flex-wrap: wrap; align-items: center; gap: 0.2rem; }
.match strong { flex: 1; white-space: nowrap; }
.match button { padding-inline: 0.5rem; }
.totals { display: grid; grid-template-columns: 1fr 1fr; align-content: start; margin: 0; padding: 0; }
.totals li { display: flex; align-items: center; gap: 0.25rem; margin: 0; line-height: 1.25rem; white-space: nowrap; }
.totals .hint { grid-column: span 2; }

@media (max-aspect-ratio: 1) {
  main { flex-direction: column; }
  aside { width: auto; height: 45%; }
}
