.vans { display: grid; grid-template-columns: repeat(3, 1fr); gap: 0.4rem; margin: 0 0 0.4rem; padding: 0; list-style: none }
.vans li { display: flex; align-items: center; gap: 0.5rem; margin: 0; padding: 0.3rem 0.5rem; border: 1px solid var(--water); border-radius: var(--radius); color: var(--water) }
.vans li.out { border-color: var(--border); color: var(--foreground) }

.stock { display: flex; align-items: center; gap: 0.4rem }
.stock svg { width: 4rem; height: 1.6rem }
.stock path { vector-effect: non-scaling-stroke }
.level { fill: var(--tone); fill-opacity: 0.25; stroke: var(--tone) }
.present { stroke: white }
.cups { width: 3rem; color: var(--foreground); text-align: right }

.verdict { min-width: 6.2rem }

@media (max-width: 32rem) {
  .stock svg, .vans :global(svg), button :global(svg) { display: none }
}
