.print-dialog { width: min(56rem, 100vw - 1.5rem); max-width: none; }

h2 { margin-bottom: 0.8rem; font-size: 1.25rem; }

.halves { display: flex; flex-wrap: wrap; align-items: center; gap: 1.25rem; margin: 1rem 0; }

#preview {
  flex: 2 1 26rem;
  min-width: 0;
  box-shadow: 0 0 0 1px rgb(0 0 0 / 0.1), 0 3px 12px rgb(0 0 0 / 0.18);
}

ol { flex: 1 1 14rem; display: grid; gap: 0.8rem; margin: 0; }

footer { display: flex; flex-wrap: wrap; justify-content: end; gap: 0.5rem; }
