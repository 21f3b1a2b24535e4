.stops { display: grid; gap: 0.3rem }
.stops :global(.sortable) { gap: 3px }
.stops :global(.sortable-row) { padding-block: 0; border-color: var(--rule); background: var(--paper) }

.choice { display: flex; align-items: center; gap: 0.45rem; min-height: 2rem }
.choice :global(svg) { flex: none; color: var(--tint) }
.skipped { --tint: var(--muted-foreground); color: var(--muted-foreground) }
.skipped span { text-decoration: line-through }

.endings { display: grid; align-content: start; gap: 0; min-width: 0; margin: 0; padding: 0; border: 0 }
.endings label { align-items: center; min-height: 1.7rem; margin: 0 }

@media (width < 48rem) {
  .endings { gap: 3px }
  .endings label { min-height: calc(2rem + 2px) }
}

@media (width < 23rem) {
  .choice :global(svg) { display: none }
}
