.lookup { display: flex; align-items: center; gap: 0.75rem; margin: 0.9rem 0.5rem 0; white-space: nowrap }
.lookup input { flex: 1; min-width: 0 }

article { margin: 0.6rem 0.5rem; padding: 0.6rem 0.75rem; border: 1px solid var(--border); border-radius: var(--radius) }
h3 { display: flex; justify-content: space-between; margin: 0; font-size: 1rem }
.standing { margin: 0 0 0.5rem; color: var(--muted-foreground) }
.marked { margin: -0.4rem 0 0.5rem }

dl { display: grid; grid-template-columns: repeat(5, 1fr); gap: 0.4rem; margin: 0; font-size: 0.85rem }
dt, .guess { color: var(--muted-foreground) }
dd { margin: 0 }
.unread { color: var(--water) }
.missing { color: var(--caution); font-weight: 600 }

.list-frame { outline: none }
