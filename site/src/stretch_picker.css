.picker { display: grid; grid-template-columns: 7rem auto 7rem minmax(0, 1fr); gap: 0.5rem; align-items: end; padding-top: 1rem; border-top: 1px solid var(--border) }
.slider { display: grid; align-items: center; min-height: 2.25rem; margin-inline-start: 1rem }

@media (max-width: 40rem) {
  .picker { grid-template-columns: minmax(0, 1fr) auto minmax(0, 1fr) }
  .slider { grid-column: 1 / -1; margin: 0 }
}
