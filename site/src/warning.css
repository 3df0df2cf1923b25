.farewell { display: grid; gap: 0.75rem; width: 30rem; background: var(--sheet) }
.farewell > * { margin-block: 0 }
.leavers { --face-size: 4rem; display: flex; flex-wrap: wrap }
h2 { font-size: 1.35rem; outline: none }
footer { display: flex; justify-content: end; gap: 0.5rem }
