.stops { list-style: none; margin: 0; padding: 0 }
.stops > li { display: grid; grid-template-columns: 3.5rem 2.25rem minmax(0, 3fr) minmax(0, 2fr) auto; margin: 0; break-inside: avoid }

.marker { padding-top: 0.85rem; text-align: end; font-weight: 600 }
.about { display: grid; gap: 0.35rem; padding-block: 0.75rem }
.title { display: flex; flex-wrap: wrap; align-items: baseline; gap: 0 0.5rem }
.title h3 { margin: 0; font-size: 1.15rem; overflow-wrap: anywhere }
.title a { color: inherit; text-decoration-color: var(--border) }
.stop > button { align-self: start; margin: 0.7rem 0 0 0.5rem }
.title small { color: var(--muted-foreground) }
.arrival { margin: 0; font-weight: 600; font-size: 0.92em }
.too-old { margin: 0; color: var(--dry); font-size: 0.92em }
.about:has(.too-old) :global(.badge) { --tone: var(--muted-foreground) }
.carry { display: flex; align-items: center; gap: 0.25rem; margin: 0; color: var(--muted-foreground); font-size: 0.9em; overflow-wrap: anywhere }
.driest .carry { color: var(--dry); font-weight: 600 }
.load { margin: 0; font-size: 0.92em; overflow-wrap: anywhere }
.load.too-heavy { justify-self: start; padding: 0.35rem 0.6rem; border: 1px solid var(--dry); border-radius: var(--radius); color: var(--dry) }

.finding { display: grid; align-content: start; gap: 0.35rem; padding: 0.95rem 0.5rem 0.75rem 1.5rem; color: var(--muted-foreground); font-size: 0.92em }
.finding p { margin: 0; white-space: pre-line; overflow-wrap: anywhere }
.finding :global(svg) { display: inline; margin-inline-end: 0.35rem; vertical-align: -0.2em }

.rail { position: relative; display: grid; justify-content: center; align-content: start }
.rail::before { content: ""; position: absolute; inset: 1.5rem calc(50% - 1px) -1.5rem; border-left: 2px solid var(--border) }
.driest .rail::before { border-left: 2px dashed var(--dry) }
li:last-child > .rail::before { bottom: 0.75rem }
.rail :global(.dot) { position: relative; margin-top: 1.05rem; outline: 3px solid var(--background) }
.rail > :global(svg) { position: relative; margin-top: 1rem; color: var(--muted-foreground); background: var(--background); outline: 3px solid var(--background) }
.night .marker, .start .marker { color: var(--muted-foreground); font-weight: inherit }

@media screen and (max-width: 48rem) {
  .stops > li { grid-template-columns: 3rem 1.75rem minmax(0, 1fr) }
  .rail { grid-row: 1 / span 2; grid-column: 2 }
  .about, .stop > button { grid-row: 1; grid-column: 3 }
  .stop > button { justify-self: end }
  .title { padding-inline-end: 4.5rem; min-height: 1.9rem }
  .finding { grid-column: 3; padding: 0 0 0.75rem }
  .finding:not(:has(p)) { display: none }
}

/* On the narrowest phones, a long name needs the button's room. */
@media screen and (max-width: 23rem) {
  .rail { grid-row: 1 / span 3 }
  .title { padding-inline-end: 0 }
  .stop > button { grid-row: 3; justify-self: start; margin: 0 0 0.75rem }
}
