<svg xmlns="http://www.w3.org/2000/svg" viewBox="0 0 32 32" fill="none" stroke="#1c1917" stroke-linecap="round" stroke-linejoin="round">
  <rect x="1" y="1" width="30" height="30" rx="4" fill="#f8f2e4" stroke="#cfa752" stroke-width="2"/>
  <path d="M6 14V7l3 4 3-4v7M20 14V7l3 4 3-4v7" stroke-width="2.6"/>
  <path d="M16 12v7"/>
  <path d="M9 21q7 9 14 0" stroke="#c0271a" stroke-width="2.2"/>
</svg>
