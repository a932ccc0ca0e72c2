.hint {
  display: grid; grid-template-columns: auto minmax(0, 1fr); gap: 0.5rem; max-width: 44rem; padding: 0.5rem 0.75rem;
  border: 1px dashed var(--tone); border-radius: var(--radius); background: color-mix(in srgb, var(--tone) 6%, transparent);
  font-size: 0.92em;
}
.hint > :global(svg) { margin-top: 0.15rem; color: var(--tone) }
p { margin: 0; overflow-wrap: anywhere }
strong:first-child { color: var(--tone) }
