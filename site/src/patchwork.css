.patchwork { display: grid; grid-template-columns: minmax(0, 1fr) 16rem; gap: 1.25rem }
/* The zoom buttons share a strip under the quilt with the slider, where they can cover no patch. */
.frame { padding-bottom: 3rem; background: none }

.look-back {
  position: relative;
  display: flex;
  align-items: center;
  gap: 0.7rem;
  height: 3rem;
  margin: -3rem 8rem 0 0;
  background: var(--paper);
}
.look-back button { min-width: 5.6rem }
.look-back input { flex: 1; min-width: 0 }
.moment { min-width: 6.3rem; font-size: 0.9rem; white-space: nowrap }

.story {
  display: flex;
  flex-direction: column;
  gap: 0.6rem;
  contain: size;
  overflow-y: auto;
  padding: 1rem;
  border: 1px solid var(--stitch);
  border-radius: 1.1rem;
  background: var(--sheet);
}
.story > * { margin-block: 0 }
h3 { font-size: 1.25rem }
h4, dt { font-size: 0.9rem; font-weight: 700 }
.key { display: block }
dt { color: inherit }
dd { margin: 0 0 0.6rem; font-size: 0.9rem }

/* The family's color runs down the line like a thread. */
.line { --face-size: 2.2rem; margin-left: 1.1rem; padding: 0; border-left: 3px dashed; list-style: none }
.line li { display: flex; align-items: center; gap: 0.45rem; margin: 0 0 0.5rem -1.2rem }
.line li:last-child { margin-bottom: 0 }
.line small { margin-left: auto; color: var(--muted-foreground) }

@media (max-width: 62rem) {
  .patchwork { grid-template-columns: minmax(0, 1fr); gap: 0.6rem }
  .story { contain: none }
}
@media (max-width: 36rem) {
  .look-back { margin: 0 }
}
