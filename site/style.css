@import "stet/look";

@palette { color: #a3402a; gray: warm }

:root {
  --font-heading: "Iowan Old Style", "Palatino Linotype", Palatino, Georgia, serif;
  --radius: 0.6rem;
  --paper: light-dark(#f7efdf, #211a15);
  --sheet: light-dark(#fffbf2, #2d241d);
  --stitch: light-dark(#dccaa6, #54443a);
  --gold: #ffd45e;
}

html, body { background: var(--paper) }
h1, h2, h3 { font-family: var(--font-heading); letter-spacing: 0 }

.page { max-width: 84rem; margin: auto; padding: 0.75rem 1.25rem 3rem }
.masthead { display: flex; flex-wrap: wrap; align-items: center; gap: 0.25rem 1.5rem }
.masthead h1 { font-size: 1.7rem }

/* The picture is as large as it can be while all of it is in the window. */
.play {
  display: grid;
  grid-template-columns: minmax(0, max(36rem, (100dvh - 8.5rem) * 800 / 720)) minmax(26rem, 1fr);
  gap: 1.25rem;
}
