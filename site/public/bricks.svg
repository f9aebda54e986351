<svg xmlns="http://www.w3.org/2000/svg" width="240" height="104">
  <g fill="#fff">
    <rect x="2" y="2" width="116" height="48" rx="4" opacity="0.045"/>
    <rect x="122" y="2" width="116" height="48" rx="4" opacity="0.025"/>
    <rect x="-58" y="54" width="116" height="48" rx="4" opacity="0.035"/>
    <rect x="62" y="54" width="116" height="48" rx="4" opacity="0.055"/>
    <rect x="182" y="54" width="116" height="48" rx="4" opacity="0.035"/>
  </g>
</svg>
