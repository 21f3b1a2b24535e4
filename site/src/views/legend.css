.legend {
  display: grid;
  grid-template-columns: auto auto;
  gap: 0.4rem 0.5rem;
  margin: 0;
  padding: 0.6rem;
  border: 1px solid var(--rule);
  background: var(--paper);
  font-size: 0.76rem;
}

li { display: flex; align-items: center; gap: 0.35rem; margin: 0; white-space: nowrap }
li:last-child { grid-column: 1 / -1 }
svg { flex: none; width: 26px; fill: none; stroke-linecap: round; stroke-linejoin: round }

.key-trail { stroke: var(--trail); stroke-width: 2 }
.key-home { stroke: var(--home); stroke-width: 4; stroke-dasharray: 6 4; stroke-linecap: butt }
.key-contours { stroke: var(--contour) }
.key-rock { fill: var(--rock) }
.key-hachures { stroke: var(--ink) }
.key-stones { stroke: var(--ink); stroke-width: 1.8 }
.key-woods { fill: var(--woods) }
.key-beyond { stroke: var(--beyond); stroke-width: 1.3 }

.scale { fill: var(--ink); font: 480px var(--font-heading); text-anchor: middle }
.plate { fill: var(--paper); fill-opacity: 0.88 }
.bar { fill: white; stroke: var(--ink); stroke-width: 30 }
.fifths { stroke: var(--ink); stroke-width: 200; stroke-dasharray: 1; stroke-linecap: butt }
