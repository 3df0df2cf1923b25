.welcome { font: 1.02rem / 1.4 var(--font-heading) }
.help { display: grid; gap: 0.3rem; width: 42rem; background: var(--sheet) }
.help > * { margin-block: 0 }
h2 { font-size: 1.6rem; outline: none }
.help h3 { margin-top: 0.6rem; font-size: 1.1rem }
.gold { display: inline-block }
footer { display: flex; justify-content: end; padding-top: 0.6rem }
