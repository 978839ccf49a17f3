<svg xmlns="http://www.w3.org/2000/svg" viewBox="-24 0 48 48">
  <circle cy="41" r="4" fill="#a9791f"/>
  <path fill="#f2b84b" d="M-3 4h6v3C10 8 12 13 12.5 21C13 29 15 33 19 37v2.5H-19V37C-15 33-13 29-12.5 21C-12 13-10 8-3 7Z"/>
</svg>
