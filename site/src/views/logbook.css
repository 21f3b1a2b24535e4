.totals { display: flex; flex-wrap: wrap; justify-content: space-between; gap: 0.25rem 1.75rem; margin: 0 }
dt { font-size: 0.68rem; letter-spacing: 0.09em; text-transform: uppercase; color: var(--muted-foreground) }
dd { margin: 0; font: 700 1.4rem/1.2 var(--font-heading); font-variant-numeric: lining-nums tabular-nums; white-space: nowrap }

.leg-table { margin: 0; padding: 0 0.75rem; border: 1px solid var(--rule); background: var(--paper); --row-background: var(--paper) }
.leg-table :global(tr:has([aria-pressed=true])) { --row-background: var(--picked) }
.pace { margin: 0; font: italic 0.92rem/1.35 var(--font-heading); color: var(--muted-foreground) }

@media (width < 40rem) {
  .totals { width: 100%; column-gap: 0.5rem }
  dt { letter-spacing: 0.03em }
  dd { font-size: 1.15rem }
}
