.farewell { display: grid; gap: 0.75rem; width: 30rem; background: var(--sheet) }
.farewell > * { margin-block: 0 }
.leavers { --face-size: 4rem; display: flex; flex-wrap: wrap }
h2 { font-size: 1.35rem; outline: none }
.suppers { padding: 0.55rem 0.8rem; border-radius: var(--radius); background: color-mix(in srgb, #7fb069 24%, transparent) }
.terms { margin-top: 0.4rem; padding-top: 0.4rem; border-top: 1px dashed #7fb069; font-size: 0.8rem }
footer { display: flex; justify-content: end; gap: 0.5rem }
