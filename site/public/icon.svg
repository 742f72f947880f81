<svg xmlns="http://www.w3.org/2000/svg" viewBox="0 0 32 32">
  <rect width="32" height="32" rx="7" fill="#11423f"/>
  <rect x="14" y="9" width="13" height="18" rx="2" fill="none" stroke="#ff9478" stroke-width="2" stroke-dasharray="3 2"/>
  <rect x="4" y="4" width="15" height="20" rx="2" fill="#fbf5e6"/>
  <path d="M11.5 8L16 14L11.5 20L7 14Z" fill="#1c5fc0"/>
</svg>
