/* Lengths are in the map's decimeters. About 35 of them make a pixel on a laptop. */
.sheet { display: block; width: 100%; background: #e9edcf; stroke-linejoin: round; stroke-linecap: round }

.contour { fill: none; stroke: var(--contour); stroke-width: 17; stroke-opacity: 0.75 }
.contour.index { stroke-width: 36; stroke-opacity: 0.9 }

.contour-label {
  font: italic 370px var(--font-heading);
  text-anchor: middle;
  dominant-baseline: central;
  fill: #7c4c1e;
  stroke: #f1eedb;
  stroke-width: 110;
  paint-order: stroke;
}

.scree { fill: #d8d3c8 }
.cliffs { fill: var(--rock) }
.water { fill: var(--water); stroke: var(--water-edge); stroke-width: 40 }
