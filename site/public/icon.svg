<svg xmlns="http://www.w3.org/2000/svg" viewBox="0 0 32 32">
  <rect x="5" y="1" width="22" height="30" rx="2" fill="#c2491d"/>
  <path d="M5 17q5.5-8 11 0t11 0v6q-5.5 8-11 0t-11 0z" fill="#f9c98a"/>
</svg>
