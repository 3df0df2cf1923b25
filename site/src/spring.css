.nest { flex-wrap: wrap; row-gap: 0.1rem; background: color-mix(in srgb, var(--gold) 16%, transparent) }
.stepper { display: flex; align-items: center }
.stepper output { width: 3.1rem; font-size: 0.875rem; font-weight: 600; text-align: center }

.last-chances p { margin-bottom: 0.4rem; font-size: 0.9rem }
.elders { --face-size: 1.7rem; display: flex; flex-wrap: wrap; gap: 0.3rem }
.matched { fill: #e0566a; color: #a3293c }

.cheese { width: 1.35rem; height: 1.35rem; fill: none; stroke: currentColor; stroke-width: 1.6; stroke-linejoin: round }
:global([aria-pressed=true]) .cheese { fill: var(--gold); stroke: #8a5a12 }

@media (max-width: 30rem) {
  .nest { justify-content: end }
  .nest .words { flex-basis: 60% }

  /* A button with a name on it would squeeze the words, so it goes below them. */
  .places li { display: grid; grid-template-columns: auto minmax(0, 1fr); row-gap: 0.3rem; padding-bottom: 0.6rem }
  .places button { grid-column: 2; justify-self: start }
}
