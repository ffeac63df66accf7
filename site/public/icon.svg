<svg xmlns="http://www.w3.org/2000/svg" viewBox="-26 -52 52 52">
  <rect fill="#b92b3c" x="-16" y="-28" width="32" height="10" rx="3"/>
  <path fill="#f0484f" d="M-10 0V-36a10 11 0 0 1 20 0V0z"/>
  <path fill="#b92b3c" d="M-13 -37h26v4h-26zM-14 -5h28v5h-28zM-3 -51h6v5h-6z"/>
  <circle fill="#f4c152" cy="-22" r="4.5"/>
</svg>
