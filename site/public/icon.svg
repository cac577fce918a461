<svg xmlns="http://www.w3.org/2000/svg" viewBox="0 0 32 32">
  <rect width="32" height="32" rx="7" fill="#1f5c54"/>
  <path d="M25 5v22M25 11H16v10H8" fill="none" stroke="#fffdf8" stroke-width="2"/>
  <circle cx="16" cy="11" r="3.5" fill="#fffdf8"/>
  <circle cx="8" cy="21" r="3.5" fill="#fffdf8"/>
</svg>
