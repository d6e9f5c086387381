<svg xmlns="http://www.w3.org/2000/svg" viewBox="-16 -16 32 32">
  <circle r="15" fill="#e08a48" stroke="#2e0d0e" stroke-width="2"/>
  <text y="6" fill="#2e0d0e" font-family="serif" font-size="18" font-weight="700" text-anchor="middle">1d</text>
</svg>
