.tally {
  display: grid;
  grid-template-columns: 1fr 1fr 1.3fr 2.4fr;
  gap: 2.5rem;
  margin: 0;
  padding: 0.5rem 1rem;
  border-radius: var(--radius);
  background: var(--panel);
}

.tally > div { position: relative; display: flex; flex-wrap: wrap; align-items: baseline; align-content: space-between; column-gap: 0.75rem }
.tally > div + div::before { content: "+"; position: absolute; bottom: 0; left: -1.9rem; color: var(--muted-foreground); font-size: 1.4rem }
.tally > div:nth-child(2)::before { content: "=" }

dt { width: 100%; color: var(--muted-foreground); font-size: 0.85rem }
dd { margin: 0 }
.count { font-size: 1.6rem; font-weight: 700; line-height: 1.25 }
.detail { color: var(--muted-foreground); font-size: 0.85rem }
.link { color: inherit; font-size: inherit; text-decoration: underline }
.missing { color: var(--caution) }

@media (max-width: 40rem) {
  .tally { grid-template-columns: repeat(4, auto); gap: 1.3rem; padding: 0.5rem 0.75rem 1.7rem; position: relative }
  .tally > div { position: static }
  .tally > div + div::before { content: none }
  dt { font-size: 0.75rem; line-height: 1.2 }
  .count { font-size: 1.25rem }
  .detail { position: absolute; right: 0.75rem; bottom: 0.35rem }
}
