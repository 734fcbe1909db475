li { display: flex; align-items: center; gap: 0.6rem; margin: 0; padding: 0.45rem 0.6rem; border-radius: var(--radius); background: color-mix(in srgb, var(--tone) 11%, transparent); color: var(--tone) }
li p { flex: 1; margin: 0; color: var(--muted-foreground); font-size: 0.85rem; line-height: 1.35 }
li strong { display: block; color: var(--tone); font-size: 1rem }
li button { flex: none }
.new { flex: none; padding: 0.1rem 0.3rem; border-radius: 0.3rem; background: var(--foreground); color: #0b1119; font-size: 0.75rem; font-weight: 700 }
.unbroken { white-space: nowrap }

.tone-aid { --tone: var(--aid) }
.heat-warning { --tone: var(--heat) }
.heat-warning button { border: 1px solid var(--heat) }
.quiet { flex: 1; flex-direction: column; justify-content: center; gap: 0.1rem; color: var(--foreground) }
.coming { color: var(--muted-foreground) }

@media (max-width: 32rem) {
  li :global(svg) { display: none }
}
