@import "stet/look";

@palette { color: #a3402a; gray: warm }

:root {
  --font-heading: "Iowan Old Style", "Palatino Linotype", Palatino, Georgia, serif;
  --radius: 0.6rem;
  --paper: light-dark(#f7efdf, #211a15);
  --sheet: light-dark(#fffbf2, #2d241d);
  --stitch: light-dark(#dccaa6, #54443a);
  --gold: #ffd45e;
  --leaf: light-dark(#2f6a2c, #a5d68f);
  --foot-room: 7.5rem; /* Two lines of forecast, and one of buttons. */
}

html, body { background: var(--paper) }
h1, h2, h3 { font-family: var(--font-heading); letter-spacing: 0 }
h1, h2, h3, p { margin-block: 0 }

.page { max-width: 84rem; margin: auto; padding: 0.75rem 1.25rem 3rem }

/* The picture is as large as it can be while all of it is in the window. */
.play {
  display: grid;
  grid-template-columns: minmax(0, max(36rem, (100dvh - 8.5rem) * 800 / 720)) minmax(30rem, 1fr);
  gap: 1.25rem;
}

/* The panel is as tall as the picture, and its middle scrolls. */
.panel {
  display: flex;
  flex-direction: column;
  contain: size;
  border: 1px solid var(--stitch);
  border-radius: 1.1rem;
  background: var(--sheet);
}
.panel-top, .panel-foot { display: flex; align-items: center; justify-content: space-between; gap: 0.5rem; padding: 0.7rem 1rem }
.panel-top { border-bottom: 2px dashed var(--stitch) }
.panel-top h2 { font-size: 1.35rem; outline: none }
.panel-foot { flex-wrap: wrap; border-top: 2px dashed var(--stitch); border-radius: 0 0 1.1rem 1.1rem; background: var(--sheet) }
.panel-foot:has(.forecast) { position: sticky; bottom: 0; padding-top: 0.5rem }
.panel-foot > :last-child { margin-left: auto }
.panel-body { display: flex; flex: 1; flex-direction: column; gap: 1rem; padding: 0.8rem 1rem; overflow-y: auto }
.panel h3 { margin-bottom: 0.35rem; font-size: 1.1rem }
.panel h3 small { margin-left: 0.3rem; color: var(--muted-foreground); font: 400 0.8rem var(--font-sans) }

/* What's scrolled into view stops short of the edge, to leave room for its focus ring. */
html, .panel-body { scroll-padding-block: 0.25rem }

/* The foot can stick to the bottom of the window, over the panel's middle. So while the focus is in
   there, the browser mustn't count that strip as in view. This has to be at least the foot's height. */
html:has(.panel-body:focus-within) { scroll-padding-bottom: var(--foot-room) }

/* The tip of something that has only come under an idle pointer could cover what has the focus. */
.pointer-idle:has([data-tip][aria-describedby]:not(:focus)) .tip { visibility: hidden }

.pantry { display: grid; justify-items: end; line-height: 1.25; white-space: nowrap }
.pantry strong { display: flex; align-items: center; gap: 0.3rem }
.pantry small, .words small, .hint { color: var(--muted-foreground) }
.hint { font-size: 0.9rem }

.rows { display: grid; gap: 0.25rem; margin: 0; padding: 0; list-style: none; outline: none }
.rows > li { display: flex; align-items: center; gap: 0.5rem; margin: 0; padding: 0.3rem 0.45rem; border-radius: var(--radius) }
.rows > li:hover { background-color: color-mix(in srgb, var(--stitch) 28%, transparent) }
.words { display: grid; flex: 1; min-width: 0; line-height: 1.25 }
.faces { display: flex }
.faces > * + * { margin-left: -0.7rem }

.gold {
  min-width: 1.7em;
  padding: 0 0.3em;
  border: 1.5px solid #3a2a20;
  border-radius: 1em;
  background: var(--gold);
  color: #33231a;
  font-size: 0.78rem;
  font-weight: 700;
  text-align: center;
}

.shared {
  padding: 0 0.45em;
  border: 1.5px dashed;
  border-radius: 1em;
  font-size: 0.78rem;
  font-weight: 600;
  white-space: nowrap;
}

.so-far { margin-top: 2rem }
.so-far h2 { margin-bottom: 0.6rem; font-size: 1.5rem }

@media (max-width: 62rem) {
  :root { --foot-room: 12rem } /* A narrow foot can take another line of each. */
  .page { max-width: 46rem; padding-inline: 0.5rem }
  .play { grid-template-columns: minmax(0, 1fr); gap: 0.6rem }
  .panel { contain: none }
  .panel-top h2 { font-size: 1.1rem }
  .panel-body, .panel-top, .panel-foot { padding-inline: 0.6rem }
  .panel-foot { position: sticky; bottom: 0 }
}

/* On a small phone the season's buttons get narrower, so as to stay on one line, but no lower. */
@media (max-width: 25rem) {
  .panel-foot button:not(.icon) { padding-inline: 0.4rem }
}
@media (max-width: 23rem) {
  .panel-foot button:not(.icon) svg { display: none }
}
