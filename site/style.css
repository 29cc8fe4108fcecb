@import "stet/look";

@palette { color: #1f6f78; gray: warm }

:root {
  --radius: 10px;
  --font-heading: "Iowan Old Style", "Palatino Linotype", Palatino, Georgia, serif;
}

@media screen {
  html, body { background: light-dark(#faf5ea, #171a1b); }
}

h1 { font-size: 1.7rem; }
h2 { margin: 0; font-size: 1.05rem; color: var(--foreground); }
