<svg xmlns="http://www.w3.org/2000/svg" viewBox="0 0 32 32">
  <path d="M16 8C9 4 2.5 10 3.5 18.5S11 30.5 16 30.5s11.5-3.5 12.5-12S23 4 16 8Z" fill="#f39a2b"/>
  <path d="M16 8c4.5 6 4.5 16 0 22.5 5 0 11.5-3.5 12.5-12S23 4 16 8Z" fill="#e0731a"/>
  <path d="M16 8c0-5 5-7.5 10.5-6.5C25.5 6 21 9 16 8Z" fill="#5d8a3c"/>
</svg>
