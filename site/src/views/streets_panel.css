.vehicle { margin-bottom: 0.4rem }
.vehicle .segmented { display: flex; width: 100% }
.vehicle button { flex: 1; height: auto; padding: 0.25rem 0 }
.vehicle .hint { min-height: 2.9em }

.reopening { display: flex; align-items: center; justify-content: end; gap: 0.5rem; height: 1.6rem }
.late { color: var(--trouble) }
