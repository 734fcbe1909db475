section { padding: 0.5rem 1rem 0; border-radius: var(--radius); background: var(--panel) }

header { display: flex; flex-wrap: wrap; align-items: baseline; gap: 0 0.75rem }
h2 { font-size: 1rem }
p { margin: 0; color: var(--muted-foreground); font-size: 0.85rem }
label { align-self: center; margin-left: auto; font-size: 0.85rem; font-weight: 400 }

.plot { container-type: inline-size; position: relative; height: clamp(3.5rem, 11vh, 8rem); margin: 1.4rem 1rem 1.6rem 2.2rem; border-bottom: 1px solid #4a5a70 }
svg { display: block; width: 100%; height: 100% }
path { fill: none; vector-effect: non-scaling-stroke }

.layer { fill: color-mix(in srgb, var(--wave) 80%, var(--panel)) }
.truth { stroke: white; stroke-width: 1.5 }
.table-line { stroke: var(--water); stroke-opacity: 0.35; stroke-dasharray: 2 3 }

.plot span { position: absolute; color: var(--muted-foreground); font-size: 0.75rem; white-space: nowrap }
.plot .scale { top: -0.5em; right: calc(100% + 0.3rem) }
.plot .table-name { bottom: 100%; translate: -50%; color: var(--water); font-size: min(0.75rem, 1.6cqw) }
.plot .mat-name { top: calc(100% + 0.15rem); translate: -50% }
.plot .last { translate: -25% }

@media (max-width: 48rem) {
  label { margin-left: 0 }
}

@container (max-width: 36rem) {
  .plot .table-name, .plot .mat-name:nth-of-type(odd):not(.last), .plot .mat-name:nth-last-of-type(2) { display: none }
}
