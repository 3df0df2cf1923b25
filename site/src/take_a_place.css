@media (max-width: 30rem) {
  /* A button with a name on it would squeeze the words, so it goes below them. */
  .places li { display: grid; grid-template-columns: auto minmax(0, 1fr); row-gap: 0.3rem; padding-bottom: 0.6rem }
  .places button { grid-column: 2; justify-self: start }
}
