.nest { flex-wrap: wrap; row-gap: 0.1rem; background: color-mix(in srgb, var(--gold) 16%, transparent) }
.stepper { display: flex; align-items: center }
.stepper output { width: 3.1rem; font-size: 0.875rem; font-weight: 600; text-align: center }

.cheese { width: 1.35rem; height: 1.35rem; fill: none; stroke: currentColor; stroke-width: 1.6; stroke-linejoin: round }
:global([aria-pressed=true]) .cheese { fill: var(--gold); stroke: #8a5a12 }

@media (max-width: 30rem) {
  .nest { justify-content: end }
  .nest :global(.words) { flex-basis: 60% }
}
