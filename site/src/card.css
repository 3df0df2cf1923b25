.mouse-card { display: grid; gap: 0.8rem }
header { --face-size: 4.2rem; display: flex; align-items: center; gap: 0.5rem }
.mouse-card header h3 { margin: 0; font-size: 1.5rem; outline: none }

.inheritance { display: grid; grid-template-columns: 4.2rem 1fr; align-items: center; gap: 0.15rem 0.5rem }
.parent, .own { display: grid; font-size: 0.85rem; line-height: 1.15; text-align: right }
.parent small { color: var(--muted-foreground) }
.own { font-weight: 700 }
.gift :global(.ribbon) { height: 1.9rem }
.ruler { width: 100% }
.ruler text { fill: var(--muted-foreground); font-size: 5px; text-anchor: middle }

.shares p { margin-block: 0.4rem 0.2rem }

/* A small phone has no room for autumn's button beside the name, so it goes below. */
@media (max-width: 25rem) {
  header { display: grid; grid-template-columns: auto minmax(0, 1fr) auto; row-gap: 0.25rem }
  header > :global(.small) { grid-area: 2 / 2; justify-self: start }
}
