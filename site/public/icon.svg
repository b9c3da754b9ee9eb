<svg xmlns="http://www.w3.org/2000/svg" viewBox="0 0 32 32">
  <rect width="32" height="32" rx="7" fill="#143129"/>
  <g fill="#dcb864">
    <circle cx="7.5" cy="15" r="2.8"/><circle cx="12.8" cy="9.5" r="3"/>
    <circle cx="19.2" cy="9.5" r="3"/><circle cx="24.5" cy="15" r="2.8"/>
    <path d="M16 15c4 0 8 6 7 9s-5 1-7 1-6 2-7-1 3-9 7-9z"/>
  </g>
</svg>
