.figures { display: grid; grid-template-columns: 3fr 1fr 1fr 1fr; gap: 1rem; margin: 0 }
.figures > div { display: grid; align-content: start; gap: 0.1rem }
dt { display: flex; align-items: center; gap: 0.4rem; font-weight: 600; color: inherit }
dd { margin: 0; color: var(--muted-foreground); font-size: 0.9em; overflow-wrap: anywhere }
.figure { color: inherit; font: 600 2.25rem/1.2 var(--font-heading) }
.driest .figure { color: var(--dry) }

@media (max-width: 40rem) {
  .figures { grid-template-columns: repeat(3, 1fr); gap: 0.75rem 0.5rem }
  .driest { grid-column: 1 / -1 }
  div:not(.driest) > .figure { font-size: 1.5rem }
}
