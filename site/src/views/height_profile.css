.profile { padding: 0.4rem 0.75rem 0; border: 1px solid var(--rule); background: var(--paper) }
header { display: flex; flex-wrap: wrap; align-items: center; gap: 0.2rem 0.9rem; min-height: 1.8rem }
header button { min-width: 5.4rem }
.readout { flex: 1; margin: 0; font: italic 0.95rem var(--font-heading); font-variant-numeric: lining-nums tabular-nums; white-space: nowrap }
.no-walk { display: grid; place-items: center; height: 7rem; margin: 0; font: italic 1rem var(--font-heading) }

.chart { position: relative; height: 6rem; margin: 0.6rem 0.9rem 1.5rem 3.8rem }
.chart > svg { position: absolute; width: 100%; height: 100%; overflow: visible }
.chart input { position: absolute; width: 100%; height: 100%; margin: 0; opacity: 0; cursor: crosshair }
.chart:has(:focus-visible) { outline: 2px solid var(--ring); outline-offset: 3px }
.ground { fill: #b3c98a; fill-opacity: 0.55 }
.skyline { fill: none; stroke: var(--trail); stroke-width: 2.2; stroke-linejoin: round; vector-effect: non-scaling-stroke }

.height-tick, .distance-tick { position: absolute; font-size: 0.7rem; color: var(--muted-foreground); white-space: nowrap }
.height-tick { width: 100%; border-top: 1px solid #e2dac6 }
.height-tick span { position: absolute; right: calc(100% + 0.85rem); translate: 0 -50% }
.distance-tick { height: 100%; border-left: 1px solid #e2dac6 }
.distance-tick span { position: absolute; top: calc(100% + 0.3rem); translate: -50% }

.stop {
  position: absolute;
  display: grid;
  place-items: center;
  width: 22px;
  height: 22px;
  translate: -50% -50%;
  border: 1.5px solid white;
  border-radius: 50%;
  background: var(--tint);
  color: white;
  font-size: 11px;
}

@media (width < 58rem) {
  header { justify-content: space-between }
  .readout { order: 1; flex-basis: 100% }
}
