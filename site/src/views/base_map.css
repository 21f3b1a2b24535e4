/* Lengths are in the map's decimeters. About 35 of them make a pixel on a laptop. */
.sheet { display: block; width: 100%; background: #ecf0c8; stroke-linejoin: round; stroke-linecap: round }

.contour { fill: none; stroke: var(--contour); stroke-width: 21; stroke-opacity: 0.75 }
.contour.index { stroke-width: 42; stroke-opacity: 0.9 }

.contour-label {
  font: italic 430px var(--font-heading);
  text-anchor: middle;
  dominant-baseline: central;
  fill: #7c4c1e;
  stroke: #f1eedb;
  stroke-width: 110;
  paint-order: stroke;
}

.tints { fill: #fffdf6; fill-opacity: 0.2 }
.shadows { fill: #3d4b6b; fill-opacity: 0.042 }
.woods { fill: var(--woods); stroke: #7fa562; stroke-width: 16 }
.tree { fill: none; stroke: #5f8c48; stroke-width: 22 }
.stones { stroke: #4d4740; stroke-width: 46; stroke-opacity: 0.75 }
.cliffs { fill: var(--rock) }
.hachures { stroke: #332e29; stroke-width: 27; stroke-opacity: 0.85 }
.brooks { fill: none; stroke: #4b9cc9; stroke-width: 40 }
.water { fill: var(--water); stroke: var(--water-edge); stroke-width: 40 }
.kilometers { stroke: #33506b; stroke-opacity: 0.3; stroke-width: 18 }
.neatline { fill: none; stroke: var(--ink); stroke-width: 190 }
