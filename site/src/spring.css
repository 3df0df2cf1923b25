.last-chances p { margin-bottom: 0.4rem; font-size: 0.9rem }
.elders { --face-size: 1.7rem; display: flex; flex-wrap: wrap; gap: 0.3rem }
.matched { fill: #e0566a; color: #a3293c }

@media (max-width: 30rem) {
  /* A button with a name on it would squeeze the words, so it goes below them. */
  .places li { display: grid; grid-template-columns: auto minmax(0, 1fr); row-gap: 0.3rem; padding-bottom: 0.6rem }
  .places button { grid-column: 2; justify-self: start }
}
