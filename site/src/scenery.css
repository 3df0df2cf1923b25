.scenery {
  --sky: #d5ecf0; --sun: #fdf3c4; --far: #c3dfae; --near: #a5cf8b; --ground: #7fb069;
  display: block;
  width: 100%;
}
.scenery.autumn {
  --sky: #fbe3bd; --sun: #f9c27a; --far: #e8c883; --near: #d9ac62; --ground: #a99a4c;
}
.scenery.over {
  --sky: #2f3566; --sun: #f6f0d8; --far: #44587a; --near: #3c5a63; --ground: #35503f;
}
.over .cloud { opacity: 0.2 }
.over .alcove { fill: #a8702f }
.sky, .sun, .far-hill, .near-hill, .ground { transition: fill 0.9s }
.sky { fill: var(--sky) }
.sun { fill: var(--sun) }
.cloud { fill: #fff; opacity: 0.8 }
.far-hill { fill: var(--far) }
.near-hill { fill: var(--near) }
.ground { fill: var(--ground) }
.petals { fill: none; stroke: #fff; stroke-width: 6; stroke-dasharray: 0 6.28; stroke-linecap: round }
.daisy { transition: opacity 0.9s }
.autumn .daisy { opacity: 0 }
.pollen { fill: #e9b42f }

.stalk, .tuft, .pole, .string, .strap, .seam, .lace { fill: none; stroke-linecap: round }
.stalk, .tuft { stroke: #557f3f; stroke-width: 2.4 }
.pole { stroke: #6f5236; stroke-width: 6 }
.string { stroke: #6f5236; stroke-width: 2 }
.pennant { stroke: #0003; transition: opacity 1s }
.pennant.faded { fill: #fff; opacity: 0.35 }

.leather, .cuff, .sole { stroke: #3a2416; stroke-width: 3; stroke-linejoin: round }
.leather { fill: #94562f }
.cuff { fill: #ad6c3e }
.sole { fill: #4a3020 }
.strap { stroke: #6d3d20; stroke-width: 13 }
.hollow { fill: #3b271d; stroke: #d3a06b; stroke-width: 3 }
.seam { stroke: #e7c48f; stroke-width: 2; stroke-dasharray: 7 7 }
.lace { stroke: #f3e4c2; stroke-width: 5 }
.eyelet { fill: #3a2416; stroke: #e5b84e; stroke-width: 3 }

.alcove { fill: #5d3f2b }
.pillow { fill: #f1e2c5; opacity: 0.85 }
.matchbox { fill: #e9cf9c; stroke: #2c1c13; stroke-width: 1.5 }
.crumb { fill: #eec272; stroke: #a9742c; stroke-width: 1.6; stroke-linejoin: round }

@media (prefers-reduced-motion: no-preference) {
  .pennant { animation: flutter 2.6s ease-in-out infinite alternate }
}
@keyframes flutter { from { transform: skewX(-7deg) } to { transform: skewX(7deg) } }
