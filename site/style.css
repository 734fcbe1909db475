@import "stet/look";

@palette { color: #38bdf8; gray: cool }

:root {
  --font-size: 14px;
  --spacing: 3.5px;

  --ground: #111924;
  --panel: #131c28;
  --water: #5ad1f0;
  --heat: #ff9a56;
  --trouble: #ff6b6b;
  --caution: #fbbf24;
  --clear: #4ade9b;
  --aid: #d8a8ff;
}

body { margin: 0; background: #0b1119; font-variant-numeric: tabular-nums }

.wave-red { --wave: #ff7a8a }
.wave-blue { --wave: #7aa7ff }
.wave-green { --wave: #7ee08a }
.wave-gold { --wave: #ffd866 }

.app { display: flex; flex-direction: column; height: 100dvh; background: #0b1119 }

.console {
  display: grid;
  flex: 1;
  grid-template-columns: minmax(0, 1fr) 30rem;
  gap: 0.75rem;
  min-height: 0;
  padding: 0.75rem;
}

.course { display: flex; flex-direction: column; gap: 0.75rem; min-height: 0 }
.desk { display: flex; flex-direction: column; gap: 0.75rem; min-height: 0 }

.desk-tabs { display: flex; flex: 1; flex-direction: column; min-height: 0; padding-top: 0.25rem; border-radius: var(--radius); background: var(--panel) }
.desk-tabs [role="tablist"] { flex: none; margin: 0 0.6rem }
.desk-tabs [role="tabpanel"] { position: relative; margin: 0; padding: 0.6rem; overflow: auto }

.tone-water { --tone: var(--water) }
.tone-clear { --tone: var(--clear) }
.tone-caution { --tone: var(--caution) }
.tone-trouble { --tone: var(--trouble) }
.tone-done { --tone: #8494a9 }
strong[class*="tone-"] { color: var(--tone) }

.hint { margin: 0.5rem 0.5rem 0; color: var(--muted-foreground); font-size: 0.85rem }

.two-lines { line-height: 1.2; white-space: nowrap }
.two-lines small { display: block; color: var(--muted-foreground); font-size: 0.8rem }

.compact :is(th, td) { height: auto; padding: 0.3rem 0.5rem; vertical-align: middle }
.compact, .compact tr { --background: var(--panel); --row-background: var(--panel) }

.legs :is(th, td):first-child { text-align: start }
.legs td { padding-block: 0.1rem }

.wave-name { color: var(--wave) }
.button-pair { display: inline-flex; gap: 0.4rem }
.choices { display: flex; width: 100% }
.choices button { flex: 1; height: auto; padding: 0.25rem 0 }

/* On a narrow or short screen the whole page scrolls. Decisions come straight after the map. */
@media (max-width: 68rem), (max-height: 36rem) {
  .app { height: auto; min-height: 100dvh }
  .console { display: flex; flex-direction: column; padding: 0.5rem }
  .course, .desk { display: contents }
  .course > section { order: 1 }
}

/* Here the top bar stays over the page, so whatever is scrolled to has to stop short of it. */
@media (max-width: 68rem) {
  html { scroll-padding-top: 9rem }
}

/* On a phone these two tables keep small text and wrap it, so that their last columns stay in view. */
@media (max-width: 32rem) {
  :is(.legs, .missing-list) :is(th, td) { padding-inline: 0.2rem; font-size: 0.875rem }
  :is(.legs, .missing-list) th, :is(.legs, .missing-list) th *, .missing-list td:is(:nth-child(2), :last-child) { white-space: normal; line-height: 1.2 }
}
