.map { margin: 0; container-type: inline-size }
.map :global(.zoomable) { box-shadow: 0 0 0 1px var(--ink) }

/* The buttons go under the map, so that a stop can't be dropped behind them and lost. */
.map :global(.zoomable-buttons) { inset: calc(100% + 4px) 0 auto auto }
.map :global(.zoomable-buttons button) { border: 1px solid #b9ad91; background: var(--paper) }

figcaption {
  display: flex;
  align-items: center;
  min-height: 2rem;
  margin: 3px 8.5rem 0 0;
  font: italic 0.92rem/1.2 var(--font-heading);
  color: var(--muted-foreground);
}

.layers { position: relative; isolation: isolate; width: 100cqw; user-select: none }

/* On a layer of its own, the overlay can change without the sheet being painted again. */
.overlay {
  --line: calc(88px / sqrt(var(--zoom)));
  position: absolute;
  inset: 0;
  width: 100%;
  fill: none;
  stroke-linejoin: round;
  stroke-linecap: round;
  will-change: opacity;
}

.wash { fill: var(--beyond); fill-opacity: 0.12 }
.stripe { fill: var(--beyond); fill-opacity: 0.4 }

.casing { stroke: #fffdf5; stroke-opacity: 0.8; stroke-width: calc(2.1 * var(--line)) }
.pegs { stroke: var(--trail); stroke-width: calc(0.7 * var(--line)); stroke-dasharray: 90 150 }
.trail { stroke: var(--trail); stroke-width: var(--line) }
.home { stroke: var(--home); stroke-width: calc(2.1 * var(--line)); stroke-dasharray: calc(2.6 * var(--line)) calc(1.8 * var(--line)); stroke-linecap: butt }

.picking g:not(.picked) { opacity: 0.25 }
.picking .casing:not(.picked) { visibility: hidden }
.casing.picked { stroke: var(--picked); stroke-opacity: 1; stroke-width: calc(4 * var(--line)) }

@media (prefers-reduced-motion: no-preference) {
  .trail:not(.home) { animation: grow 0.4s calc(var(--position) * 0.4s) linear backwards }
}

@keyframes grow {
  from { stroke-dasharray: 0 2 }
  to { stroke-dasharray: 1 2 }
}

@media (width < 40rem) {
  .overlay { --line: calc(125px / sqrt(var(--zoom))) }
}
