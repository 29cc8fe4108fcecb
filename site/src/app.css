.app {
  display: grid;
  grid-template: "masthead masthead" auto "setup main" auto / 15rem minmax(0, 1fr);
  gap: 0.9rem 1.25rem;
  /* The boards grow with the page's width, so this keeps them from outgrowing its height. */
  max-width: max(72rem, 205dvh - 20rem);
  margin: auto;
  padding: 0.9rem 1.25rem;
}

.masthead {
  grid-area: masthead;
  display: flex;
  align-items: center;
  flex-wrap: wrap;
  justify-content: end;
  gap: 0.5rem;
}

.masthead hgroup { flex: 1 1 20rem; }
.masthead p { margin: 0; }

main {
  grid-area: main;
  display: flex;
  flex-direction: column;
  gap: 0.6rem;
}

@media (width < 1000px) {
  .app {
    grid-template: "masthead" "main" "setup" / minmax(0, 1fr);
  }
}

/* On a phone the buttons fill their rows. They're tightened so that all five fit in two. */
@media (width < 640px) {
  .masthead hgroup { flex-basis: 100%; }

  .masthead > :global(button) {
    flex: 1 1 auto;
    padding-inline: 0.45rem;
    font-size: 0.875rem;
  }

  .masthead > :global(button:not(.primary)) { border: 1px solid var(--border); background: var(--card); }
}
