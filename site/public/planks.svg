<svg xmlns="http://www.w3.org/2000/svg" width="720" height="270">
  <path d="M0 90h720v90H0z" fill="#fff" opacity="0.04"/>
  <path d="M0 180h720v90H0z" opacity="0.05"/>
  <g fill="none" stroke="#2a1206">
    <path d="M0 1.5h720M0 91.5h720M0 181.5h720M130 0v90M520 90v90M310 180v90" stroke-width="3" opacity="0.35"/>
    <path
      d="M0 24q180-10 360 0t360 0M0 50q180 14 360 0t360 0M0 72q180-6 360 0t360 0M0 116q180 9 360 0t360 0M0 152q180-16 360 0t360 0M0 202q180-7 360 0t360 0M0 222q180-12 360 0t360 0M0 250q180 8 360 0t360 0"
      stroke-width="1.5"
      opacity="0.13"
    />
  </g>
</svg>
