.outcome { font-size: 0.9rem }
.bed-count {
  display: flex;
  align-items: center;
  gap: 0.7rem;
  padding: 0.55rem 0.8rem;
  border-radius: var(--radius);
  background: color-mix(in srgb, #7fb069 24%, transparent);
}
.bed-count.crowded { background: color-mix(in srgb, #f08a2b 24%, transparent) }
.new { margin-left: 0.4rem; color: var(--primary-text); font: italic 0.85rem var(--font-heading) }
.strands { flex: 0 0 25% }
.retirees { --face-size: 2rem; grid-template-columns: repeat(auto-fill, minmax(13.2rem, 1fr)); gap: 0 0.3rem }
.retirees > li { gap: 0.35rem; padding-block: 0.15rem }
.retirees .strands { display: none }
.panel-foot .row { --gap: 0.25rem; flex-wrap: nowrap }

/* The boot's ribbons are too small to compare on a phone, so here each gets the row's whole width. */
@media (max-width: 30rem) {
  .rows > li { flex-wrap: wrap; row-gap: 0.1rem; padding-bottom: 0.5rem }
  .strands, .retirees .strands { display: block; flex-basis: 100%; order: 1 }
  .strands :global(.ribbon) { height: 1.9rem }
  .retirees { grid-template-columns: minmax(0, 1fr) }
}
