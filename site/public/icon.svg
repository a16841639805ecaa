<svg xmlns="http://www.w3.org/2000/svg" viewBox="0 0 32 32">
  <rect width="32" height="32" rx="6" fill="#1a1815"/>
  <path d="M10 10 22 22M22 10 10 22" stroke="#f7f4ee" stroke-width="4" stroke-linecap="round"/>
</svg>
