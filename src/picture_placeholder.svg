<svg xmlns="http://www.w3.org/2000/svg" width="120" height="80">
  <rect width="100%" height="100%" fill="#eee" stroke="#999" stroke-width="2" stroke-dasharray="6 4"/>
  <text x="50%" y="50%" dy="4" text-anchor="middle" font-family="sans-serif" font-size="12" fill="#555">Missing image</text>
</svg>
