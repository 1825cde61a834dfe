@import "stet/look";
@palette { color: #c2304f; gray: warm }

html, body { margin: 0; height: 100%; overflow: hidden; }
main { position: fixed; inset: 0; display: flex; color: #3d2a24; background: #fffaf2; }

.stage { position: relative; flex: 1; min-width: 0; min-height: 0; background: #27333f; }
canvas { position: absolute; inset: 0; width: 100%; height: 100%; touch-action: none; cursor: crosshair; }

.caption {
  position: absolute;
  inset: auto 0.5rem 0.6rem;
  width: fit-content;
  margin: 0 auto;
  padding: 0.3rem 1rem;
  border-radius: 1rem;
  text-align: center;
  font-variant-numeric: tabular-nums;
  background: #fffaf2;
  box-shadow: 0 2px 8px #0005;
  pointer-events: none;
}
