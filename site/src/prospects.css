.forecast { display: flex; flex: 0 0 100%; flex-wrap: wrap; align-items: baseline; justify-content: space-between; gap: 0 0.6rem; font-size: 0.9rem; line-height: 1.25 }
.forecast b { font: 700 1.15rem var(--font-heading) }
.forecast small { font-size: 0.85rem }

/* Amounts are green words, so that they don't look like gold numbers. */
.amounts { display: flex; flex: 0 0 100%; flex-wrap: wrap; gap: 0 0.9rem; color: var(--leaf); font-size: 0.83rem; line-height: 1.25 }

.patch-chances { margin-top: 0.4rem }
.patch-chances summary { font-size: 0.9rem }
.patch-chances h4 { margin-block: 0.5rem 0.2rem; font-size: 0.95rem }
.patch-chances h4 small { margin-left: 0.3rem; color: var(--muted-foreground); font-weight: 400 }

.family-chances h4 { margin: 0; font-size: 0.9rem }
.family-chances ul { display: flex; flex-wrap: wrap; gap: 0 0.9rem; margin: 0 0 0.6rem; padding: 0; list-style: none; font-size: 0.9rem }
.family-chances li { margin: 0; white-space: nowrap }
