.review {
  display: grid;
  flex: 1;
  grid-template-columns: repeat(2, minmax(0, 1fr));
  align-content: start;
  gap: 0.75rem;
  padding: 1.25rem max(0.75rem, 50% - 46rem);
  overflow: auto;
}

header, .results, .whole { grid-column: 1 / -1 }
header { display: flex; flex-wrap: wrap; align-items: end; justify-content: space-between; gap: 0.75rem; padding: 0 0.25rem 0.25rem }
hgroup p { margin: 0; color: var(--heat) }
hgroup .caveat { color: var(--trouble); font-size: 1.2rem; font-weight: 600 }
h2 { margin: 0; font-size: 1.7rem }

section, .results div { padding: 0.75rem 1rem; border-radius: var(--radius); background: var(--panel) }
h3 { margin: 0 0 0.5rem; font-size: 1rem }

.results { display: grid; grid-template-columns: repeat(auto-fit, minmax(11rem, 1fr)); gap: 0.75rem; margin: 0 }
dt, .aside { color: var(--muted-foreground); font-size: 0.85rem }
dd { margin: 0 }
.figure { font-size: 1.9rem; font-weight: 700; line-height: 1.3 }

@media (max-width: 68rem) {
  .review { grid-template-columns: minmax(0, 1fr) }
}
