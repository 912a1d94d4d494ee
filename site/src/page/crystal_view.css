svg { display: block; width: 100%; stroke-linejoin: round; stroke-linecap: round }
text { fill: #dbe6fa; font-size: 11px; text-anchor: middle; dominant-baseline: central }

.drop { fill: rgb(120 180 255 / 0.16); stroke: #b9d6ff }
.facet { fill: #6fa8ff; stroke: rgb(170 205 255 / 0.28) }
.facet.front { stroke: #c4dcff }
.facet.met { fill: #e4f1ff }

.sunlight, .ray, .pulse { fill: none; stroke: #fff6dd; stroke-width: 2.2 }
.ray { stroke: currentColor }
.touch { fill: #fff }
.tag { fill: #1b2a49; stroke: rgb(170 205 255 / 0.3) }
.face { fill: var(--gold); font-size: 14px; font-weight: 700; stroke: #0a1226; stroke-width: 4; paint-order: stroke }

/* On a card the drawing is small, so the ray is bolder and the crystal stands back. */
.thumbnail .sunlight, .thumbnail .ray { stroke-width: 6.5; filter: drop-shadow(0 0 2px #050b18) drop-shadow(0 0 2px #050b18) }
.thumbnail .facet, .thumbnail .drop { opacity: 0.6 }

.pulse { stroke: #fff; stroke-width: 4; stroke-dasharray: 7 200; stroke-dashoffset: 10 }

@media (prefers-reduced-motion: no-preference) {
  .pulse { animation: travel 2s linear 0.5s 3 }
}

@keyframes travel { to { stroke-dashoffset: -105 } }
