/* A marker's parts are stacked with those of the other markers, so neither it nor its handle may
   have a scale, an opacity or a z-index of its own. From the bottom up, they're the captions and
   the room round the circles, then the backings, and then the symbols. Of each, the one that has
   the focus is on top. */
.marker {
  --size: 28px;
  --lift: 0;
  position: absolute;
  left: calc(var(--across) * 1%);
  top: calc(var(--down) * 1%);
  width: 0;
  height: 0;
}

.marker:focus-within { --lift: 1 }

.pin, .marker::before, .handle::before, .handle::after, .face, .peak {
  position: absolute;
  scale: calc(1 / var(--zoom));
}

.pin, .handle::before { z-index: var(--lift) }
.marker::before { z-index: 2 }
.handle::after, .face, .peak { z-index: calc(3 + var(--lift)) }

.marker::before, .handle::before, .handle::after, .face {
  left: 50%;
  top: 50%;
  width: var(--size);
  height: var(--size);
  translate: -50% -50%;
  border-radius: 50%;
}

/* Without a backing, a caption would show through a faded symbol, or swallow a purple peak. */
.marker::before { content: ""; background: var(--paper); pointer-events: none }

.handle {
  --span: calc(var(--size) / var(--zoom));
  position: absolute;
  width: var(--span);
  height: var(--span);
  margin: calc(var(--span) / -2);
  border: 0;
  outline: none;
  cursor: grab;
  touch-action: none;
}

/* These take the presses. The first gives a finger more to aim at, and the second is the circle,
   which doesn't swell with the face and so never gains on another's. It's clipped, since a browser
   counts a press that's a pixel outside a rounded border. */
.handle::before { content: ""; width: calc(var(--size) + 14px); height: calc(var(--size) + 14px) }
.handle::after { content: ""; clip-path: circle() }

.face {
  display: grid;
  place-items: center;
  border: 2px solid white;
  background: var(--tint);
  color: white;
  font-size: 14px;
  box-shadow: 0 1px 4px #0008;
  pointer-events: none;
  transition: transform 0.12s;
}

.handle:focus-visible .face { outline: 2px solid var(--ring); outline-offset: 2px }
.handle.held { cursor: grabbing }
.held .face { transform: scale(1.18) }

@media (hover: hover) {
  .handle:hover .face { transform: scale(1.18) }
}

.peak { width: 16px; height: 14px; background: var(--tint); pointer-events: none }
.marker-summit::before { width: 21px; height: 18px; border-radius: 0 }

.peak, .marker-summit::before {
  translate: -50% -60%;
  transform-origin: 50% 60%;
  clip-path: polygon(50% 0, 100% 100%, 0 100%);
}

/* It's centered on its marker, unless it has to slide to stay on the map, which is 15 by 11. */
.caption {
  --unit-x: calc(1cqw * var(--zoom));
  --unit-y: calc(var(--unit-x) * 11 / 15);
  --slide-x: clamp(-1 * var(--across) * var(--unit-x), -50%, (100 - var(--across)) * var(--unit-x) - 100%);
  --slide-y: clamp(-1 * var(--down) * var(--unit-y), -50%, (100 - var(--down)) * var(--unit-y) - 100%);
  position: absolute;
  display: grid;
  padding: 2px 5px;
  border-radius: 3px;
  background: #fffdf5cc;
  font: 12px/1.1 var(--font-heading);
  white-space: nowrap;
  pointer-events: none;
}

.caption b { font-size: 14px }
.caption-right { left: 17px; translate: 0 var(--slide-y) }
.caption-left { right: 17px; translate: 0 var(--slide-y); text-align: right }
.caption-above { bottom: 16px; translate: var(--slide-x); text-align: center }
.caption-below { top: 16px; translate: var(--slide-x); text-align: center }

.marker.missed { --tint: var(--beyond) }
.missed .face { border-style: dashed }
.missed .caption { background: var(--beyond); color: white }

/* The words fade less than the symbol, since they still have to be read. */
.skipped :is(.face, .peak) { opacity: 0.5 }
.skipped .handle:focus-visible .face { opacity: 1 }
.skipped .caption { opacity: 0.75 }

@media (width < 40rem) {
  .marker { --size: 24px }
  .face { font-size: 12px }
  .caption b { font-size: 12px }
  .altitude { display: none }
}
