<svg xmlns="http://www.w3.org/2000/svg" width="240" height="120">
  <filter id="mottle" x="0" y="0" width="100%" height="100%">
    <feTurbulence type="fractalNoise" baseFrequency="0.07" numOctaves="4" stitchTiles="stitch"/>
    <feColorMatrix values="0 0 0 0 0  0 0 0 0 0  0 0 0 0 0  0 0 0 1.3 0.25"/>
  </filter>
  <rect width="100%" height="100%" filter="url(#mottle)"/>
</svg>
