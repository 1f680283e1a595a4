<svg xmlns="http://www.w3.org/2000/svg" viewBox="0 0 32 32">
  <rect width="32" height="32" rx="7" fill="#141f29"/>
  <path d="M10 29V16c0-4 4-5 4-9V3h4v4c0 4 4 5 4 9v13z" fill="#ff9a3c"/>
  <path d="M10 18h12v7H10z" fill="#fff6e3"/>
</svg>
