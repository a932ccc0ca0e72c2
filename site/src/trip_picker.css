.trip { display: grid; grid-template-columns: minmax(10rem, 1fr) repeat(4, 1fr); gap: 0 0.75rem; padding-top: 1rem; border-top: 1px solid var(--border) }
.trip > p { grid-column: 1 / -1; max-width: none; margin: 0; color: var(--muted-foreground); font-size: 0.9em }
strong { color: var(--foreground) }

/* The boxes stay in line, whichever has a label that wraps or a message under it. */
.box { display: grid; grid-row: span 2; grid-template-rows: subgrid; min-width: 0 }
.box > :global(label) { align-self: end; margin-top: 0.6rem }
.box > :global(.field-error) { margin: 0.35rem 0 0 }

@media (max-width: 48rem) {
  .trip { grid-template-columns: 1fr 1fr }
  .date { grid-column: 1 / -1 }
}
