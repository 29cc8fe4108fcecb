.help { width: min(48rem, 100vw - 1.5rem); max-width: none; }

h2 { outline: none; }
footer { display: flex; justify-content: end; margin-top: 1rem; }
