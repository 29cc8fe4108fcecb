@import "stet/look";

@palette { color: #1f6f78; gray: warm }

:root {
  --radius: 10px;
  --font-heading: "Iowan Old Style", "Palatino Linotype", Palatino, Georgia, serif;
}

@media screen {
  html, body { background: light-dark(#faf5ea, #171a1b); }
}

h1 { font-size: 1.7rem; }
h2 { margin: 0; font-size: 1.05rem; color: var(--foreground); }

#printout { display: none; }

/* At 100%, the printout is the sheet less 10 mm all around. Only half of that is the page's own
   margin, which leaves the browser no room to add a date or an address. */
@page { size: landscape; margin: 5mm; }
@page a4 { size: A4 landscape; }
@page letter { size: letter landscape; }
@page a3 { size: A3 landscape; }
@page tabloid { size: 17in 11in; }

@media print {
  html, body { background: white; }
  .app { display: none !important; }

  /* Without "important", the look would print an open dialog in place of this. */
  #printout { display: block !important; max-width: none; margin: 0 auto; }

  .paper-a4 { page: a4; }
  .paper-letter { page: letter; }
  .paper-a3 { page: a3; }
  .paper-tabloid { page: tabloid; }
}
