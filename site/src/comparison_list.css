.comparisons { display: grid; grid-template-columns: repeat(auto-fill, minmax(min(26rem, 100%), 1fr)); gap: 1rem; margin: 0; padding: 0; list-style: none }
.comparison { margin: 0; grid-template-rows: auto 1fr auto }
h3 { margin: 0; overflow-wrap: anywhere }
h3 a { color: inherit; text-decoration-color: var(--border) }

.chart { display: grid; grid-template-columns: 7rem minmax(0, 1fr); gap: 0.5rem; margin-top: 0.25rem }
.names, .week { display: grid; grid-template-rows: 1.1rem 1.1rem; gap: 2px }
.names span { overflow: hidden; color: var(--muted-foreground); font-size: 0.8rem; line-height: 1.1rem; text-overflow: ellipsis; white-space: nowrap }
.weeks { display: grid; grid-auto-flow: column; grid-auto-columns: minmax(0, 1.1rem); column-gap: 2px }
.weeks:has(.week:nth-child(50)) { column-gap: 0 }

.legend { display: flex; flex-wrap: wrap; gap: 0.25rem 1rem; color: var(--muted-foreground); font-size: 0.9em }
.legend > span { display: flex; align-items: center; gap: 0.35rem }
.legend .cell { width: 0.85rem; height: 0.85rem }
