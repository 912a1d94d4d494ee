<svg xmlns="http://www.w3.org/2000/svg" viewBox="0 0 32 32">
  <rect width="32" height="32" rx="7" fill="#16295a"/>
  <circle cx="16" cy="16" r="10" fill="none" stroke="#f4c873" stroke-width="2"/>
  <path d="M5 16h0M16 16h0M27 16h0" stroke="#fff" stroke-width="5" stroke-linecap="round"/>
</svg>
