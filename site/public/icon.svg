<svg xmlns="http://www.w3.org/2000/svg" viewBox="0 0 32 32">
  <path fill="#d63444" d="M16 1C10 1 8 9 9 15Q3 20 2 31Q7 24 11 31Q16 24 21 31Q25 24 30 31Q29 20 23 15C24 9 22 1 16 1"/>
  <g fill="#040a20" stroke="#7fdcff" stroke-width="1.6">
    <circle cx="11.5" cy="12" r="2.6"/>
    <circle cx="20.5" cy="12" r="2.6"/>
  </g>
</svg>
