.bed-count {
  display: flex;
  align-items: center;
  gap: 0.7rem;
  padding: 0.55rem 0.8rem;
  border-radius: var(--radius);
  background: color-mix(in srgb, #7fb069 24%, transparent);
}
.bed-count.crowded { background: color-mix(in srgb, #f08a2b 24%, transparent) }
.tally { display: flex }
.strands { flex: 0 0 25% }
.rows :global(button) { min-width: 6.6rem }
.panel-foot .row { --gap: 0.25rem; flex-wrap: nowrap }
