<svg xmlns="http://www.w3.org/2000/svg" viewBox="0 0 24 24">
  <rect width="24" height="24" rx="4" fill="#5b4d3a"/>
  <rect x="5.5" y="5.5" width="13" height="13" fill="#6f9be0"/>
</svg>
