<svg xmlns="http://www.w3.org/2000/svg" viewBox="0 0 32 32">
  <rect width="32" height="32" rx="7" fill="#0e6b70"/>
  <path d="M5 7h22M11 7v6q0 8 12 13" fill="none" stroke="#f5ebd5" stroke-width="3" stroke-linecap="round"/>
</svg>
