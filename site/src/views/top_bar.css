header {
  display: flex;
  flex-wrap: wrap;
  align-items: center;
  gap: 0.5rem 1.5rem;
  padding: 0.5rem 1rem;
  border-bottom: 1px solid var(--border);
}

h1 { font-size: 1.05rem; line-height: 1.2 }
p { margin: 0 }
hgroup p { color: var(--muted-foreground); font-size: 0.8rem }

.clock { font-size: 2.2rem; font-weight: 700; line-height: 1 }

.weather { display: grid; grid-template-columns: auto auto; align-items: center; column-gap: 0.5rem; line-height: 1.2 }
.weather :global(svg) { grid-row: span 2; width: 1.6rem; height: 1.6rem }
.weather.hot { color: var(--heat) }
.weather small { color: var(--muted-foreground) }

.controls { display: flex; flex-wrap: wrap; align-items: center; gap: 0.5rem; margin-left: auto }
.play { min-width: 6rem }

@media (max-width: 68rem) {
  header { position: sticky; z-index: 5; top: 0; background: #0b1119 }
}

@media (max-width: 40rem) {
  header { justify-content: space-between; gap: 0.4rem 0.5rem; padding: 0.5rem }
  hgroup { flex: 1 }
  hgroup p, .weather :global(svg) { display: none }
  h1 { font-size: 0.9rem }
  .clock { font-size: 1.7rem }
  .weather { display: grid; grid-template-columns: auto; font-size: 0.85rem }
  .controls { flex-wrap: nowrap; justify-content: space-between; gap: 0.25rem; width: 100% }
  .controls .segmented button { padding-inline: 0.4rem; font-size: 0.85rem }
  .play { min-width: 5.2rem }
}

/* The narrowest phones need this to keep the help in view. */
@media (max-width: 23.5rem) {
  .controls .segmented button { padding-inline: 0.2rem; font-size: 0.8rem }
}
