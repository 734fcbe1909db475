ol { margin: 0; padding: 0; columns: 24rem; column-gap: 2rem; list-style: none }
li { display: flex; align-items: center; gap: 0.75rem; margin: 0; padding: 0.2rem 0.5rem; border-bottom: 1px solid var(--border); break-inside: avoid }
.minute { color: var(--muted-foreground) }
.order { flex: 1 }
