.period { width: auto }

.heading, .source { display: grid; grid-template-columns: 14rem minmax(0, 1fr) 4.5rem; column-gap: 0.75rem; align-items: center; min-height: 2rem }
.heading { color: var(--muted-foreground); font-size: 0.85em }
.first-dry { color: var(--muted-foreground); text-align: end }

.name { display: flex; align-items: baseline; gap: 0.5rem; min-width: 0 }
.name small { flex: none; width: 2.75rem; color: var(--muted-foreground); text-align: end }
.name a { overflow: hidden; color: inherit; text-decoration-color: var(--border); text-overflow: ellipsis; white-space: nowrap }

.weeks { display: grid; grid-template-columns: repeat(var(--weeks), minmax(0, 1fr)); column-gap: 2px; height: 1.4rem }
.months { align-items: center }
.source .weeks { border-radius: 2px; background: color-mix(in srgb, var(--unsure) 9%, transparent) }

@media screen and (max-width: 48rem) {
  .heading, .source { grid-template-columns: minmax(0, 1fr) auto; gap: 0.15rem 0; padding-bottom: 0.5rem }
  .weeks { grid-row: 2; grid-column: 1 / -1; column-gap: 1px }
  .months { font-size: 0.8em }
  .name small { width: auto }
}
