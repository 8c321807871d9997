<svg xmlns="http://www.w3.org/2000/svg" viewBox="0 0 32 32" fill="none" stroke-linecap="round" stroke-linejoin="round">
  <rect width="32" height="32" rx="6" fill="#f7f4ec"/>
  <path d="M4 25l6-7 6 1" stroke="#c2571a" stroke-width="3.5"/>
  <path d="M16 19l5-9 7-3" stroke="#12707a" stroke-width="3.5"/>
  <path d="M16 4v24" stroke="#222" stroke-width="1.5" stroke-dasharray="2 3.5"/>
</svg>
