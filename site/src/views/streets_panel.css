.vehicle { margin-bottom: 0.4rem }
.vehicle .hint { min-height: 5.8em }

.reopening { display: flex; align-items: center; justify-content: end; gap: 0.5rem; height: 1.6rem }
.late { color: var(--trouble) }
