.chart { width: 100%; color: var(--muted-foreground); font-size: 13px }
text, circle { fill: currentColor }
.grid { stroke: var(--stitch) }
.count { text-anchor: end }
.generation { text-anchor: middle }
polyline { fill: none; stroke: currentColor; stroke-width: 3; stroke-linecap: round; stroke-linejoin: round }
.hers polyline { stroke-dasharray: 5 7; stroke-width: 2 }
.yours { color: var(--primary-text); font-weight: 700 }
