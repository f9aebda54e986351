<svg xmlns="http://www.w3.org/2000/svg" viewBox="0 0 32 32">
  <path d="M21 11h3a5 5 0 0 1 0 11h-3" fill="none" stroke="#c8502a" stroke-width="3.5"/>
  <path d="M3 6h19v17a5 5 0 0 1-5 5H8a5 5 0 0 1-5-5z" fill="#c8502a"/>
</svg>
