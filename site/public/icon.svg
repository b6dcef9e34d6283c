<svg xmlns="http://www.w3.org/2000/svg" viewBox="0 0 32 32" stroke="#14131a" stroke-width="2">
  <circle cx="11" cy="16" r="10" fill="#f5bb1d"/>
  <circle cx="21" cy="16" r="10" fill="#2f62dc"/>
  <path d="M16 7.34a10 10 0 0 1 0 17.32a10 10 0 0 1 0-17.32z" fill="#27a557"/>
</svg>
