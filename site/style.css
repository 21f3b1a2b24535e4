@import "stet/look";

@palette { color: #c3272b; gray: warm }

:root {
  --font-heading: "Iowan Old Style", "Palatino Linotype", Palatino, Georgia, "Liberation Serif", serif;
  --radius: 5px;
  --paper: #fbf8ee;
  --ink: #2b2823;
  --rule: #d5ccb6;
  --trail: #cf1f25;
  --contour: #a8713a;
  --rock: #cfc6ba;
  --woods: #c3dca0;
  --water: #a9d9ec;
  --water-edge: #2c7fb0;
}

body { background: #f1ebdb }
.page { max-width: 120rem; margin: auto; padding: 0.75rem 1.25rem 2rem; background: none; color: var(--ink) }
.desk { display: grid; grid-template-columns: 14rem minmax(0, 1fr); gap: 1.25rem; align-items: start }
