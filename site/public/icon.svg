<svg xmlns="http://www.w3.org/2000/svg" viewBox="0 0 32 32" fill="none" stroke-width="4" stroke-linecap="round">
  <rect width="32" height="32" rx="7" fill="#1d1210"/>
  <path d="M16 27C16 18 7 18 7 6" stroke="#6fdc96"/>
  <path d="M25 27C25 18 16 18 16 6" stroke="#93bcff"/>
  <path d="M7 27C7 16 25 18 25 6" stroke="#ffcf40"/>
</svg>
