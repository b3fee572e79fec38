<svg xmlns="http://www.w3.org/2000/svg" viewBox="0 0 32 32">
  <rect width="32" height="32" rx="7" fill="#150f29"/>
  <path d="M 13 22 C 19 14 9 12 14 7 q 2 -1.5 5 0" fill="none" stroke="#ff5c9d" stroke-width="2.6"/>
  <circle cx="12" cy="23" r="6" fill="#ff5c9d"/>
  <path d="M 20 4.5 q 7 1 6 9 q -2 -3 -6 -3 Z" fill="#f8e4dc"/>
  <circle cx="19" cy="7.5" r="3.4" fill="#ff5c9d"/>
</svg>
