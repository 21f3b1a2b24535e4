<svg xmlns="http://www.w3.org/2000/svg" viewBox="0 0 32 32">
  <path d="M16 1 32 31H0Z" fill="#b3c98a"/>
  <path d="M6 28 23 23 11 18 19 14 16 8" fill="none" stroke="#cf1f25" stroke-width="2.6" stroke-linejoin="round" stroke-linecap="round"/>
</svg>
