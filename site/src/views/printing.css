.print-dialog { width: min(56rem, 100vw - 1.5rem); max-width: none; }

h2 { margin-bottom: 0.8rem; font-size: 1.25rem; outline: none; }

.halves { display: flex; flex-wrap: wrap; align-items: center; gap: 1.25rem; margin: 1rem 0; }

#preview {
  flex: 2 1 26rem;
  min-width: 0;
  box-shadow: 0 0 0 1px rgb(0 0 0 / 0.1), 0 3px 12px rgb(0 0 0 / 0.18);
}

ol { flex: 1 1 14rem; display: grid; gap: 0.8rem; margin: 0; }

.figure {
  display: grid;
  grid-template-columns: 1fr 5.8rem;
  align-items: center;
  gap: 0.15rem 0.5rem;
  margin-top: 0.4rem;
}

.figure label { font-weight: 600; }
.figure .input { padding-right: 0.55rem; }
.figure input { min-width: 0; text-align: right; }
.figure small { grid-column: 1 / -1; font-size: 0.75rem; color: var(--muted-foreground); }

/* A refusal is as tall as the hint, so that it doesn't move a button that's being pressed. */
.figure small.refused { min-height: 2lh; color: light-dark(#b3200e, #ff9d90); font-weight: 600; }

footer { display: flex; flex-wrap: wrap; justify-content: end; gap: 0.5rem; }
