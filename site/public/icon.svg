<svg xmlns="http://www.w3.org/2000/svg" viewBox="0 0 32 32">
  <rect x="3" y="5" width="26" height="25" rx="2" fill="#f2c14e"/>
  <path d="M8 14h16M8 19h16M8 24h9" stroke="#23449e" stroke-width="2" stroke-linecap="round"/>
  <circle cx="16" cy="5" r="4" fill="#c42b20"/>
</svg>
