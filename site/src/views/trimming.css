.trim-dialog { width: min(40rem, 100vw - 1.5rem); max-width: none; }

h2 { font-size: 1.25rem; }

/* Its margins leave room for the corners, which reach beyond the photo. */
.stage {
  position: relative;
  width: calc(100% - 2.75rem);
  min-width: 1rem;
  min-height: 1rem;
  margin: 2rem auto 2.75rem;
  background: white;
  cursor: crosshair;
  touch-action: none;
  user-select: none;
  forced-color-adjust: none;
}

canvas, .veil, .inside { position: absolute; inset: 0; width: 100%; height: 100%; }

.veil { overflow: hidden; }
.window, .chosen { position: absolute; }
.window { box-shadow: 0 0 0 100vmax rgb(10 25 30 / 0.6); }
.oval { border-radius: 50%; }

.chosen {
  /* The corners stand off from a short side, just enough that none reaches its middle half. */
  --corner-inset: min(0px, 25% - 1.375rem - 1px);
  box-shadow: 0 0 0 1.5px white, 0 0 0 3px #1d3f45;
}

/* All that's between the corners moves the frame, so even the smallest is easy to take hold of. */
.inside { cursor: move; }
.inside::before { content: ""; position: absolute; inset: var(--corner-inset); }

/* It's as large as a fingertip, with a smaller dot in its middle. */
.corner {
  position: absolute;
  width: 2.75rem;
  height: 2.75rem;
  margin: -1.375rem;
  border-radius: 50%;
  background: radial-gradient(circle, white 6px, #1d3f45 7px 8.5px, transparent 9.5px);
}

.top_left { top: var(--corner-inset); left: var(--corner-inset); cursor: nwse-resize; }
.top_right { top: var(--corner-inset); right: var(--corner-inset); cursor: nesw-resize; }
.bottom_left { bottom: var(--corner-inset); left: var(--corner-inset); cursor: nesw-resize; }
.bottom_right { bottom: var(--corner-inset); right: var(--corner-inset); cursor: nwse-resize; }

.choices { display: flex; flex-wrap: wrap; align-items: center; justify-content: center; gap: 0.5rem; }

footer { display: flex; justify-content: end; gap: 0.5rem; margin-top: 1rem; }
