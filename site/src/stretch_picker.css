.picker { display: grid; grid-template-columns: 7rem min-content 7rem minmax(0, 1fr); gap: 0.5rem; align-items: end; padding-top: 1rem; border-top: 1px solid var(--border) }
.slider { display: grid; align-items: center; min-height: 2.25rem; margin-inline-start: 1rem }
.picker > :global(.field-error) { grid-row: 2; grid-column: 1 / 3; align-self: start; margin: 0 }
.picker > button ~ :global(.field-error) { grid-column: 3 / -1 }

@media (max-width: 40rem) {
  .picker { grid-template-columns: minmax(0, 1fr) auto minmax(0, 1fr) }
  .slider { grid-column: 1 / -1; margin: 0 }
}
