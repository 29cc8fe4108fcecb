/* The columns are in the ratio of the boards' shapes, which makes the two equally tall. */
.boards {
  display: grid;
  grid-template-columns: minmax(0, 16fr) minmax(0, 25fr);
  gap: 0.5rem 1rem;
}

figure { margin: 0; }

figcaption {
  display: flex;
  align-items: center;
  justify-content: space-between;
  gap: 1rem;
  height: 2.4rem;
  margin: 0;
}

h2 { white-space: nowrap; }

.legend {
  display: flex;
  align-items: center;
  gap: 0.4rem;
  font-size: 0.8rem;
  line-height: 1.1;
}

.legend::before {
  content: "";
  flex: none;
  width: 1rem;
  height: 1rem;
  border-radius: 3px;
  background: repeating-linear-gradient(135deg, #dde2e3 0 3px, #a9b5b8 3px 4px);
  forced-color-adjust: none;
}

@media (width < 640px) {
  .boards { grid-template-columns: minmax(0, 1fr); }
}
