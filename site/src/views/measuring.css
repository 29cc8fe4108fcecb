aside {
  grid-area: setup;
  display: grid;
  align-content: start;
  gap: 0.75rem 2rem;
  padding: 0.9rem 1rem;
  border: 1px solid var(--border);
  border-radius: 14px;
  background: var(--card);
}

.fields {
  display: grid;
  grid-template-columns: repeat(auto-fit, minmax(12rem, 1fr));
  gap: 0.9rem 2rem;
}

.length {
  display: grid;
  grid-template-columns: 1fr 5.8rem;
  align-items: center;
  gap: 0.15rem 0.5rem;
}

.length > input, .length small { grid-column: 1 / -1; }
.length > input { order: 1; width: 100%; height: 1.5rem; min-height: 0; margin: 0; }
.length label { font-weight: 600; }
.length .input { padding-right: 0.55rem; }
.length .input input { min-width: 0; text-align: right; }
.length small { font-size: 0.75rem; color: var(--muted-foreground); }
.length small.refused { color: light-dark(#b3200e, #ff9d90); font-weight: 600; }

.choices { display: grid; gap: 0.5rem; }
.choices label { display: flex; align-items: center; justify-content: space-between; font-weight: 600; }
.choices select { width: 8.5rem; font-weight: 400; }

@media (640px <= width < 1000px) {
  aside { grid-template-columns: 13rem 1fr; }
}
