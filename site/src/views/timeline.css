.scroller { overflow-x: auto }
svg { display: block; width: 100%; min-width: 62rem }
path { fill: none }
text { fill: var(--muted-foreground); font-size: 12.5px; dominant-baseline: central }

.hour { text-anchor: middle }
.grid { stroke: white; stroke-opacity: 0.07 }
.band { fill: var(--wave); fill-opacity: 0.24; stroke: var(--wave); stroke-opacity: 0.5 }
.vehicle { stroke: #f4701f; stroke-width: 2.5; stroke-linejoin: round }
.open { fill: #173a30; stroke: var(--panel) }
.late { fill: #7c5d12; stroke: var(--panel) }

.table-name { fill: var(--water); text-anchor: end }
.table-line { stroke: var(--water); stroke-opacity: 0.3; stroke-dasharray: 2 4 }
.shortage { stroke: #ff3b3b; stroke-width: 8; stroke-linecap: round }
.delivery { fill: var(--water); stroke: var(--panel); stroke-width: 1.5 }
.van-count { fill: var(--water); stroke: var(--panel); stroke-width: 3; font-weight: 700; text-anchor: middle; paint-order: stroke }

.legend { display: flex; flex-wrap: wrap; justify-content: center; gap: 0.25rem 1.5rem; margin: 0.5rem 0 0; padding: 0; color: var(--muted-foreground); font-size: 0.85rem; list-style: none }
.legend li { display: flex; align-items: center; gap: 0.4rem; margin: 0 }
.legend li::before { content: ""; width: 1.3rem; height: 0.75rem; border-radius: 2px }
.key-band::before { background: linear-gradient(90deg, #ff7a8a, #7aa7ff, #7ee08a, #ffd866); opacity: 0.6 }
.key-open::before { background: #173a30 }
.key-late::before { background: #7c5d12 }
.legend .key-shortage::before { height: 0.5rem; border-radius: 1rem; background: #ff3b3b }
.legend .key-delivery::before { width: 0.75rem; border-radius: 50%; background: var(--water) }
.legend .key-vehicle::before { height: 3px; background: #f4701f }
