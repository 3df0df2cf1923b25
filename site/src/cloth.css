.cloth { display: block; width: 100%; border-radius: 1rem; font-family: var(--font-heading); user-select: none }
.cloth:focus:not(:focus-visible) { outline: none }
text { fill: #33231a; text-anchor: middle }

.binding { fill: #8f3a28 }
.linen { fill: #f4ead3 }
.binding-stitch { fill: none; stroke: #f6d9b0; stroke-width: 1.6; stroke-dasharray: 8 6 }
.column { fill: #6f5a43; font-size: 14px }
.family text { font-size: 17px; font-weight: 700; text-anchor: end }
.family .kept { fill: #6f5a43; font-size: 13px; font-weight: 400 }

.block { cursor: pointer }
.block:hover { filter: brightness(1.08) }
.bare { fill: #f4ead3; stroke-dasharray: 2 5; stroke-linecap: round; stroke-width: 1.4; stroke-opacity: 0.7 }
.fabric { transform-origin: 27px 27px }
.lost .fabric { opacity: 0; scale: 0.5; rotate: 25deg }
.slipping .fabric { opacity: 0.6; scale: 0.8; rotate: -9deg }
.print { fill: none; stroke: #fff; stroke-opacity: 0.3; stroke-width: 1.6; stroke-linecap: round }
.pale { fill: #fff; opacity: 0.2 }
.stitch { fill: none; stroke: #fffaf0; stroke-width: 1.1; stroke-dasharray: 4 3; opacity: 0.85 }

.count { fill: #fffaf0; stroke: #0004 }
.number { font: 700 12px var(--font-sans) }
.tape { fill: #fffaf0 }
.carrier { font-size: 12.5px; font-weight: 700 }
.lost .carrier { fill: #85745b; font-style: italic; font-weight: 400 }
.chosen { fill: none; stroke: #241a15; stroke-width: 4; pointer-events: none }

@media (prefers-reduced-motion: no-preference) {
  .fabric { transition: opacity 0.45s, scale 0.45s, rotate 0.45s }
}
