<svg xmlns="http://www.w3.org/2000/svg" viewBox="0 0 32 32">
  <rect width="32" height="32" rx="7" fill="#0a1e33"/>
  <path fill="#5fd0e0" d="M16 12C13 8 8 10 3 7C4 14 9 16 13 18C14 22 13 26 11 29H21C19 26 18 22 19 18C23 16 28 14 29 7C24 10 19 8 16 12Z"/>
</svg>
