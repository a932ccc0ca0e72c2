.trip-summary { display: grid; gap: 0.75rem; padding-top: 1rem; border-top: 1px solid var(--border); break-inside: avoid }
dl { display: flex; flex-wrap: wrap; gap: 0.75rem 2.5rem; margin: 0 }
dl > div { display: grid; align-content: start; gap: 0.1rem }
dt { font-weight: 600; color: inherit }
dd, p { max-width: none; margin: 0; color: var(--muted-foreground); font-size: 0.9em; overflow-wrap: anywhere }
.answer { color: inherit; font: 600 1.5rem/1.2 var(--font-heading) }
.has-some .answer { color: var(--dry) }
