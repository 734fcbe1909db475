.teams { margin: 0 0.5rem 0.2rem; padding: 0; list-style: none }
.teams li { display: flex; gap: 0.75rem; margin: 0; color: var(--aid) }
.teams strong { flex: none }
.out .doing { color: var(--foreground) }

.stopped { color: var(--muted-foreground) }
.stopped.some { color: var(--caution); font-weight: 600 }

/* These keep their size, so that the buttons don't move while the clock runs. */
.result { display: flex; flex-direction: column; justify-content: center; width: 6.2rem; height: 2rem }
button { width: 4.2rem; padding: 0 }

@media (max-width: 32rem) {
  button { width: 3.6rem; font-size: 0.875rem }
  .teams { font-size: 0.875rem }
  .result { width: 5.8rem; padding-inline-start: 0.3rem }
}
