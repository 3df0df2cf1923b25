.fur, .bow { stroke: #3a2a20; stroke-width: 1.4; stroke-linejoin: round }
.bow { stroke-width: 1 }
.pink { fill: #f2b5b0 }
.nose { fill: #d9707a }
.eyes { fill: #241a15 }
.whiskers { stroke: #3a2a20; stroke-width: 0.8; stroke-linecap: round; opacity: 0.7 }
.face { flex: none; width: var(--face-size, 2.6rem) }

.ribbon { display: block; width: 100% }
.backing { fill: #fffaf0; stroke: #d9c9ab; stroke-width: 0.6 }
.stretch { shape-rendering: crispEdges; transition: opacity 0.2s }
.stretch.faded, .stretch.shaded { opacity: 0.16 }
.mark { fill: #fff; stroke: #3a2a20; stroke-width: 0.9 }

.patch-list { display: grid; gap: 0.2rem; margin: 0; padding: 0; list-style: none; font-size: 0.9rem }
.patch-list li { display: flex; align-items: baseline; gap: 0.45rem; margin: 0 }
.swatch { display: inline-block; flex: none; width: 0.85em; height: 0.85em; border-radius: 0.2em; box-shadow: inset 0 0 0 1px #0003 }
