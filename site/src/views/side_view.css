svg { display: block; width: 100%; max-width: 16rem; margin: 0.25rem auto 0; }
text { font-size: 11px; fill: var(--muted-foreground); }

.table { fill: #2f5d62; }
.sheet { fill: white; stroke: #6d8388; stroke-width: 0.8; }
.can { fill: #c3cfd3; stroke: #6d8388; }
.ray { stroke: #ffb300; stroke-width: 2; stroke-linecap: round; }
.tape { stroke: var(--muted-foreground); stroke-dasharray: 2 3; }
