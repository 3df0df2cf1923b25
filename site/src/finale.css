.finale { display: grid; grid-template-columns: minmax(0, 1fr); gap: 0.8rem }
header { display: flex; flex-wrap: wrap; align-items: center; justify-content: space-between; gap: 0.6rem 1.5rem }
h2 { color: var(--primary-text); font-size: 2.1rem; line-height: 1.15; outline: none }
.verdict { font: 1.08rem / 1.4 var(--font-heading) }

/* The table needs this much room, or its last column and that column's button are cut off. */
.accounts { display: grid; grid-template-columns: minmax(0, 1fr) minmax(34rem, 1fr); gap: 1.25rem }
.accounts section { --background: var(--sheet); min-width: 0; padding: 1rem; border: 1px solid var(--stitch); border-radius: 1.1rem; background: var(--sheet) }
h3 { margin-bottom: 0.5rem; font-size: 1.25rem }
.keeper { --face-size: 2rem; display: flex; align-items: center; gap: 0.4rem; font-weight: 600 }
.strands { display: block; width: 10rem }

@media (max-width: 62rem) {
  .accounts { grid-template-columns: minmax(0, 1fr) }
}

/* The finished quilt is sewn together from one corner to the other. */
@media (prefers-reduced-motion: no-preference) {
  .finale :global(.fabric) { animation-name: sew; animation-duration: 0.5s; animation-fill-mode: backwards }
}
@keyframes sew { from { opacity: 0; scale: 0.3; rotate: -40deg } }
