.leg-number {
  --tint: var(--trail);
  position: absolute;
  width: 1px;
  height: 1px;
  overflow: visible;
  scale: calc(1 / var(--zoom));
  transform-origin: 0 0;
  pointer-events: none;
}

.homeward { --tint: var(--home) }
.faded { opacity: 0.35 }

/* A red stem would be taken for a trail. */
line { stroke: var(--ink); stroke-width: 1 }
circle { fill: white; stroke: var(--tint); stroke-width: 1.6 }
.arrow { fill: var(--tint); stroke: white; stroke-width: 2; stroke-linejoin: round; paint-order: stroke }
text { fill: var(--ink); font: 700 11.5px var(--font-sans); text-anchor: middle; dominant-baseline: central }
