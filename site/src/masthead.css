.masthead { display: flex; flex-wrap: wrap; align-items: center; gap: 0 1.5rem }
h1 { flex: 1; font-size: 1.7rem; white-space: nowrap }
.tools { display: flex }

.totals { display: flex; gap: 1.4rem; margin: 0 }
.totals div { display: flex; align-items: baseline; gap: 0.35rem }
dt, dd { margin: 0; color: var(--muted-foreground); font-size: 0.875rem; white-space: nowrap }
dd b { color: var(--foreground); font: 700 1.3rem var(--font-heading) }

.tapes { display: grid; grid-template-columns: repeat(11, minmax(0, 1fr)); gap: 0.2rem; margin: 0.3rem 0 0.6rem }
.tape { display: grid; grid-template-columns: 1fr auto; gap: 0.1rem; min-height: 0; padding: 0.2rem 0.4rem 0.35rem; border-radius: 0.4rem; font-size: 0.82rem; text-align: left }
.tape svg { grid-column: span 2; width: 100%; height: 0.55rem; border-radius: 2px; background: color-mix(in srgb, var(--stitch) 50%, transparent); shape-rendering: crispEdges }
.tape:hover, .tape[aria-pressed=true] { background: var(--sheet) }
.tape[aria-pressed=true] { box-shadow: 0 0 0 2px var(--foreground) }
.tape.gone span { color: var(--muted-foreground); text-decoration: line-through }

@media (max-width: 72rem) {
  .tools span { display: none }
}
@media (max-width: 62rem) {
  .masthead { column-gap: 0.25rem }
  h1 { font-size: clamp(1rem, 5vw, 1.7rem) }
  .totals { order: 1; flex-wrap: wrap; justify-content: space-between; gap: 0 0.4rem; width: 100% }
  dt, dd { font-size: 0.75rem }
  dd b { font-size: 1.05rem }
  .tapes { grid-template-columns: repeat(6, minmax(0, 1fr)); gap: 0 }
  .tape { padding-inline: 0.15rem; font-size: clamp(0.58rem, 2.4vw, 0.82rem) }
}
