.dial { display: grid; grid-template-columns: auto 1fr; align-items: baseline; gap: 0 0.5rem }
.dial input { grid-column: 1 / -1; width: 100%; margin: 0 }
.reading { justify-self: end; font: italic 0.95rem var(--font-heading); color: var(--muted-foreground) }
