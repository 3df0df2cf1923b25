.scene {
  position: relative;
  container-type: inline-size;
  overflow: hidden;
  border-radius: 1.1rem;
  box-shadow: 0 1px 0 #0002, 0 10px 30px -14px #3a241680;
}

.sign {
  position: absolute;
  left: 73.75%;
  padding: 0.15em 0.8em;
  border-radius: 0.4em;
  background: #6f4526;
  color: #fff6e0;
  font: italic 600 max(0.55rem, 1.8cqw) / 1.3 var(--font-heading);
  white-space: nowrap;
  translate: -50% -100%;
}

.mouse {
  position: absolute;
  display: block;
  min-height: 0;
  container-type: inline-size;
  aspect-ratio: 114 / 110;
  padding: 0;
  border-radius: 1.4cqw;
  background: none;
  color: #33231a;
  cursor: pointer;
}
.mouse:hover { background: #ffe9a830 }
.mouse[aria-pressed=true] { background: #ffe9a855; box-shadow: 0 0 0 0.45cqw var(--gold) }
.mouse.unsuitable { filter: brightness(0.6) saturate(0.5) }
.body { position: absolute; top: 0; left: 0; width: 100%; overflow: visible }
.blanket { position: absolute; top: 62.5%; left: 5.5%; width: 89% }
.name {
  position: absolute;
  inset: 78% 0 3%;
  display: grid;
  place-content: center;
  font: 600 max(0.6rem, 13cqw) / 1 var(--font-heading);
  white-space: nowrap;
}
.mouse:not(.in_bed) .name { inset-inline: 5.5%; border-radius: 0 0 4cqw 4cqw; background: #fffaf0d9; font-size: clamp(14cqw, 0.7rem, 19cqw) }

.gold-badge {
  position: absolute;
  top: 40%;
  left: 0;
  min-width: 1.75em;
  border: 1px solid #3a2a20;
  border-radius: 1em;
  background: var(--gold);
  font: 700 clamp(11.5cqw, 0.6rem, 16cqw) / 1.55 var(--font-sans);
  text-align: center;
}

/* A heart goes below any kinship, since on a phone there's no room beside it. */
.corner { position: absolute; top: 0; right: 0; display: grid; justify-items: end }
.offer {
  padding: 0 0.45em;
  border-radius: 1em;
  background: #fff;
  color: #a3293c;
  font: 700 max(0.55rem, 11.5cqw) / 1.55 var(--font-sans);
}
.heart { width: 20cqw; height: 19.3cqw; margin: 3.9cqw 2cqw 0 0; fill: #e0566a; color: #fff }

.fur { stroke: #3a2a20; stroke-width: 1.4 }
.tail { fill: none; stroke: #e5a39e; stroke-width: 3; stroke-linecap: round }
.stick { stroke: #6f5236; stroke-width: 3; stroke-linecap: round }
.bundle { fill: #c8452f; stroke: #3a2a20; stroke-width: 1.2 }
.spectacles { fill: #fff5; stroke: #4a3418; stroke-width: 1.4 }

@media (prefers-reduced-motion: no-preference) {
  .mouse { transition: left 0.6s, top 0.6s, width 0.6s, filter 0.2s; animation: arrive 0.6s }
  .nodding { animation: nod 7s ease-in-out infinite }
}
@keyframes arrive { from { scale: 0 } 70% { scale: 1.12 } }
@keyframes nod { 0%, 70%, 100% { rotate: 0deg } 78% { rotate: -7deg } 90% { rotate: 5deg } }
