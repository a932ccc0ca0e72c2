p { margin: 0; color: var(--muted-foreground) }
strong { color: var(--foreground) }
