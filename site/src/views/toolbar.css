.toolbar {
  display: flex;
  flex-wrap: wrap;
  align-items: center;
  justify-content: space-between;
  gap: 0.6rem 1rem;
  padding: 0.35rem 0.5rem;
  border: 1px solid var(--border);
  border-radius: 14px;
  background: var(--card);
}

.group { display: flex; align-items: center; gap: 2px; }
.inks { gap: 7px; padding: 4px; }

.tool, .thickness {
  display: grid;
  place-items: center;
  align-content: center;
  gap: 2px;
  height: 2.9rem;
  border-radius: 10px;
}

.tool { width: min(3.3rem, 13.5vw); font-size: 0.72rem; }
.tool :global(svg) { width: 1.1rem; height: 1.1rem; }

.thickness { width: 2.2rem; height: 2.2rem; }
.thickness span { aspect-ratio: 1; border-radius: 50%; background: currentColor; }

.tool:where(:enabled):hover, .thickness:hover { background: var(--muted); }

.tool[aria-pressed="true"], .thickness[aria-pressed="true"] {
  background: var(--primary);
  color: var(--primary-foreground);
}

.ink {
  width: 1.6rem;
  height: 1.6rem;
  min-height: 0;
  border: 1px solid rgb(128 128 128 / 0.5);
  border-radius: 50%;
}

.ink[aria-pressed="true"] { box-shadow: 0 0 0 2px var(--card), 0 0 0 4px var(--primary); }

/* In high contrast, an ink keeps its color. Rims, dots and what marks a choice take the theme's. */
@media (forced-colors: active) {
  .ink { forced-color-adjust: none; border-color: CanvasText; outline-color: CanvasText; }
  .ink[aria-pressed="true"] { box-shadow: 0 0 0 2px Canvas, 0 0 0 5px Highlight; }

  .thickness span { background: ButtonText; }
  .thickness[aria-pressed="true"] span { background: HighlightText; }

  .tool[aria-pressed="true"], .thickness[aria-pressed="true"] {
    background: Highlight;
    color: HighlightText;
  }
}

@media (width < 640px) {
  .toolbar { justify-content: space-around; }
}
