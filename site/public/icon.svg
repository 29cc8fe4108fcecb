<svg xmlns="http://www.w3.org/2000/svg" viewBox="0 0 32 32">
  <rect width="32" height="32" rx="7" fill="#264e53"/>
  <path d="M4 19a12 8 0 0 0 24 0" fill="none" stroke="#f7941e" stroke-width="3" stroke-linecap="round"/>
  <path d="M9 7v12a7 3.5 0 0 0 14 0V7z" fill="#f1f6f7"/>
  <ellipse cx="16" cy="7" rx="7" ry="3" fill="#a9bbc0"/>
  <circle cx="16" cy="16" r="4" fill="#f7941e"/>
</svg>
