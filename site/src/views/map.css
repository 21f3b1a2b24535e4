.layers { position: relative; width: 100%; user-select: none }
.overlay { position: absolute; inset: 0; width: 100%; stroke-linejoin: round; stroke-linecap: round }

.casing { fill: none; stroke: #fffdf5; stroke-opacity: 0.8; stroke-width: 150 }
.trail { fill: none; stroke: var(--trail); stroke-width: 72 }
