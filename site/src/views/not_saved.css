/* Even an empty box would be given a page of its own, before the sheet. */
@media print {
  div { display: none !important; }
}

@media screen {
  /* The strip is tall enough for two lines, which is what a phone needs. */
  .unsaved { --strip: 2.75rem; display: grid; grid-template: auto minmax(0, 1fr) / 100%; height: 100dvh; }
  .unsaved > div { position: relative; overflow: auto; }

  .not-saved {
    display: grid;
    place-items: center;
    min-height: var(--strip);
    margin: 0;
    padding: 0 0.75rem;
    border-bottom: 1px solid;
    background: light-dark(#ffe9a8, #4a3a0c);
    color: light-dark(#4d3800, #ffe9a8);
    font-size: 0.875rem;
    font-weight: 600;
    line-height: 1.25;
    text-align: center;
  }

  /* Nor does a dialog cover the words, or dim them. */
  .unsaved :global(dialog) { top: var(--strip); max-height: calc(100dvh - var(--strip) - 1rem); }
  .unsaved :global(dialog)::backdrop { top: var(--strip); }
}
