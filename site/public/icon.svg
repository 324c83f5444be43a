<svg xmlns="http://www.w3.org/2000/svg" viewBox="0 0 32 32">
  <rect width="32" height="32" rx="7" fill="#24508f"/>
  <path d="M7 10h18v13H7zl9 8 9-8" fill="none" stroke="#fffdf7" stroke-width="2" stroke-linejoin="round"/>
</svg>
