.starters { display: flex; flex-wrap: wrap; align-items: center; gap: 0.5rem; }
.starters > button { height: 2.6rem; border: 1px solid var(--border); background: var(--card); }

svg { stroke-linecap: round; stroke-linejoin: round; }
.starters svg { width: 2rem; height: 2rem; }

/* A drawing may be all in black, so it keeps its paper in dark mode. */
.layers { position: relative; border-radius: 6px; background: white; }
.layers svg { position: relative; display: block; }
.layers canvas { position: absolute; inset: 0; width: 2rem; height: 2rem; object-fit: contain; }

.proof { border: 1px solid var(--border); border-radius: 10px; background: white; }
.proof svg { display: block; width: 12rem; margin: auto; }

/* They keep their paper in high contrast too. */
.layers, .proof { forced-color-adjust: none; }
