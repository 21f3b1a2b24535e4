/* A marker's parts are stacked with those of the other markers, so it mustn't have a scale, an
   opacity or a z-index of its own. From the bottom up, they're the captions, the backings and the
   symbols, and of each, the one that has the focus is on top. */
.marker {
  --size: 28px;
  --lift: 0;
  position: absolute;
  left: calc(var(--across) * 1%);
  top: calc(var(--down) * 1%);
  width: 0;
  height: 0;
}

.marker:focus-within { --lift: 1 }
.pin, .marker::before, .handle, .peak { position: absolute; scale: calc(1 / var(--zoom)) }
.pin { z-index: var(--lift) }
.marker::before { z-index: 2 }
.handle, .peak { z-index: calc(3 + var(--lift)) }

/* Without a backing, a caption would show through a faded symbol, or swallow a purple peak. */
.marker::before {
  content: "";
  width: var(--size);
  height: var(--size);
  translate: -50% -50%;
  border-radius: 50%;
  background: var(--paper);
  pointer-events: none;
}

.handle {
  display: grid;
  place-items: center;
  width: var(--size);
  height: var(--size);
  min-height: 0;
  padding: 0;
  translate: -50% -50%;
  border: 2px solid white;
  border-radius: 50%;
  background: var(--tint);
  color: white;
  font-size: 14px;
  box-shadow: 0 1px 4px #0008;
  cursor: grab;
  touch-action: none;
  transition: transform 0.12s;
}

/* This gives a finger more to aim at. */
.handle::before { content: ""; position: absolute; inset: -9px; border-radius: 50% }
.handle:hover, .handle.held { transform: scale(1.18) }
.handle.held { cursor: grabbing }

.peak { width: 16px; height: 14px; background: var(--tint); pointer-events: none }
.marker-summit::before { width: 21px; height: 18px; border-radius: 0 }

.peak, .marker-summit::before {
  translate: -50% -60%;
  transform-origin: 50% 60%;
  clip-path: polygon(50% 0, 100% 100%, 0 100%);
}

/* It's centered on its marker, unless it has to slide to stay on the map, which is 15 by 11. */
.caption {
  --unit-x: calc(1cqw * var(--zoom));
  --unit-y: calc(var(--unit-x) * 11 / 15);
  --slide-x: clamp(-1 * var(--across) * var(--unit-x), -50%, (100 - var(--across)) * var(--unit-x) - 100%);
  --slide-y: clamp(-1 * var(--down) * var(--unit-y), -50%, (100 - var(--down)) * var(--unit-y) - 100%);
  position: absolute;
  display: grid;
  padding: 2px 5px;
  border-radius: 3px;
  background: #fffdf5cc;
  font: 12px/1.1 var(--font-heading);
  white-space: nowrap;
  pointer-events: none;
}

.caption b { font-size: 14px }
.caption-right { left: 17px; translate: 0 var(--slide-y) }
.caption-left { right: 17px; translate: 0 var(--slide-y); text-align: right }
.caption-above { bottom: 16px; translate: var(--slide-x); text-align: center }
.caption-below { top: 16px; translate: var(--slide-x); text-align: center }

.marker.missed { --tint: var(--beyond) }
.missed .handle { border-style: dashed }
.missed .caption { background: var(--beyond); color: white }

/* The words fade less than the symbol, since they still have to be read. */
.skipped :is(.handle, .peak) { opacity: 0.5 }
.skipped .handle:focus-visible { opacity: 1 }
.skipped .caption { opacity: 0.75 }

@media (width < 40rem) {
  .marker { --size: 24px }
  .handle { font-size: 12px }
  .caption b { font-size: 12px }
  .altitude { display: none }
}
