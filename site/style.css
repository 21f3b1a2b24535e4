@import "stet/look";

@palette { color: #c3272b; gray: warm }

:root {
  --font-heading: "Iowan Old Style", "Palatino Linotype", Palatino, Georgia, "Liberation Serif", serif;
  --radius: 5px;
  --paper: #fbf8ee;
  --ink: #2b2823;
  --rule: #d5ccb6;
  --trail: #cf1f25;
  --home: #1657c9;
  --sign: #f8c915;
  --picked: #ffe96b;
  --beyond: #7a2f77;
  --contour: #a8713a;
  --rock: #cfc6ba;
  --woods: #c3dca0;
  --water: #a9d9ec;
  --water-edge: #2c7fb0;
}

.marker-trailhead, .stop-trailhead { --tint: #2f6b3a }
.marker-lake, .stop-lake, .choice-lake { --tint: #1f6c9c }
.marker-hut, .stop-hut, .choice-hut { --tint: #8a4518 }
.marker-summit, .stop-summit, .choice-summit { --tint: var(--ink) }

/* She's drawn on both the map and the profile. */
.hiker {
  position: absolute;
  z-index: 5;
  width: 15px;
  height: 15px;
  translate: -50% -50%;
  scale: calc(1 / var(--zoom, 1));
  border: 2.5px solid var(--ink);
  border-radius: 50%;
  background: var(--sign);
  box-shadow: 0 0 0 4px #fff9;
  pointer-events: none;
}

body { background: #f1ebdb }

/* The width is tied to the height, so that the map and its profile fit on one screen. */
.page { max-width: max(76rem, 131vh + 11rem); margin: auto; padding: 0.75rem 1.25rem 2rem; background: none; color: var(--ink) }

.masthead {
  display: flex;
  flex-wrap: wrap;
  justify-content: space-between;
  align-items: end;
  gap: 0.6rem 2rem;
  margin-bottom: 0.8rem;
  padding-bottom: 0.5rem;
  border-bottom: 3px double var(--rule);
}

.masthead hgroup { margin-right: auto }
.masthead h1 { margin: 0; font-size: 1.75rem; line-height: 1.15 }
.masthead p { margin: 0; font: italic 1rem var(--font-heading); color: var(--muted-foreground) }

h2 { margin: 0; font-size: 0.8rem; letter-spacing: 0.12em; text-transform: uppercase; color: #7a2a1d }

.desk {
  display: grid;
  grid-template:
    "controls atlas signs" auto
    "controls logbook signs" 1fr / 13.5rem minmax(0, 1fr) 15.5rem;
  gap: 1.25rem;
  align-items: start;
}

.desk > *, .controls > * { display: grid; grid-template-columns: minmax(0, 1fr); gap: 0.6rem }
.controls { grid-area: controls; gap: 1.2rem }
.atlas { grid-area: atlas }
.signs { grid-area: signs }
.logbook { grid-area: logbook }
.waiting { grid-area: atlas; place-items: center; aspect-ratio: 15 / 11; background: var(--paper) }

.controls h2:not(:first-child) { margin-top: 0.6rem }
:is(.controls, .profile, .notice) button:not(.sortable-handle) { border: 1px solid #b9ad91; background: var(--paper) }
:is(.controls, .profile, .notice) button:not(.sortable-handle):hover { background: white; border-color: var(--ink) }

/* While a stop is held, nothing may push or scroll the map. */
.holding { min-height: calc(var(--page-height) * 1px); overflow-anchor: none }
.holding .masthead { height: calc(var(--masthead-height) * 1px); overflow: clip }

.surveying { cursor: progress }

/* The subtitle takes two lines, to leave the totals and the units their place beside it. */
@media (70rem <= width < 77rem) {
  .masthead hgroup { max-width: 24rem }
}

@media (width < 70rem) {
  .masthead hgroup { flex-basis: 100% }

  .desk {
    grid-template:
      "controls atlas"
      "signs signs"
      "logbook logbook" / 13.5rem minmax(0, 1fr);
  }
}

/* On a phone, her walk is straight under the map and goes two abreast, so that she sees the trails change. */
@media (width < 48rem) {
  .page { padding-inline: 0.75rem }
  .masthead h1 { font-size: 1.55rem }
  .desk { grid-template: "map" "walk" "profile" "mountain" "signs" "logbook" / minmax(0, 1fr); gap: 1rem }
  .desk > :is(.controls, .atlas) { display: contents }
  .map, .waiting { grid-area: map }
  .walk { grid-area: walk }
  .profile { grid-area: profile }
  .mountain { grid-area: mountain }
  .controls > * { grid-template-columns: 1fr 1fr; column-gap: 1rem }
  .controls > * > :not(.dial, .stops, .endings) { grid-column: 1 / -1 }
}
