<svg xmlns="http://www.w3.org/2000/svg" viewBox="0 0 32 32">
  <rect width="32" height="32" rx="7" fill="#f1e9c2"/>
  <path d="M8 21a9 9 0 1 1 16 0" fill="none" stroke="#256b8a" stroke-width="7" stroke-linecap="round"/>
</svg>
