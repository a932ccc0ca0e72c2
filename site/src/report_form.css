.flow-choices { display: grid; grid-template-columns: repeat(auto-fit, minmax(9rem, 1fr)); gap: 0.75rem; padding: 0; border: 0 }
.flow-choices label {
  display: flex; align-items: center; gap: 0.5rem; padding: 1rem; cursor: pointer;
  border: 2px solid var(--border); border-radius: var(--radius); color: var(--tone); font-weight: 600;
}
.flow-choices label:has(:checked) { border-color: var(--tone); background: color-mix(in srgb, var(--tone) 9%, transparent) }
