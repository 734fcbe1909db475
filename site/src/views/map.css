.map { position: relative; flex: 1; min-height: 0; overflow: hidden; border-radius: var(--radius); background: var(--ground) }
svg { display: block; width: 100%; height: 100%; overflow: visible; user-select: none }
path { fill: none; stroke-linejoin: round }

.curb { stroke: #4a5a70; stroke-width: 22 }
.curb.offered { stroke: var(--caution) }
.curb.open { stroke: #2c8a63 }
.traffic { stroke: var(--clear); stroke-width: 1.5; stroke-dasharray: 6 7 }
.road { stroke: #0a0f16; stroke-width: 19 }

.dots, .pen { stroke: var(--wave); stroke-width: 2.6; stroke-linecap: round }
.pen { stroke-dasharray: 0 5 }

.closing-vehicle circle { fill: #f4701f }
.closing-vehicle .glow { opacity: 0.25 }
.closing-vehicle path { stroke: white; stroke-width: 3.5 }
.closing-vehicle text { fill: var(--heat); font-size: 12px; text-anchor: middle }

.aid-team rect { fill: var(--aid); stroke: #0a0f16; stroke-width: 2 }
.aid-team text { fill: #0a0f16; font-size: 14px; font-weight: 700; text-anchor: middle; dominant-baseline: central }
.on-its-way rect { fill: #0a0f16; stroke: var(--aid) }
.on-its-way text { fill: var(--aid) }

.followed circle { fill: white; stroke: #0a0f16; stroke-width: 3 }
.followed text { fill: white; stroke: #0a0f16; stroke-width: 4; paint-order: stroke; font-size: 14px; font-weight: 700; text-anchor: middle }

.legend { position: absolute; bottom: 0.3rem; left: 0.4rem; display: flex; gap: 1rem; margin: 0; padding: 0.1rem 0.6rem; border-radius: var(--radius); background: #0b1119b0; color: #b4c1d3; font-size: 0.78rem; list-style: none; pointer-events: none }
.legend li { display: flex; align-items: center; gap: 0.35rem; margin: 0 }
.legend li::before { content: ""; box-sizing: border-box; width: 0.7rem; height: 0.7rem; border-radius: 50% }
.legend .key-dot::before { width: 4px; height: 4px; background: #ffd866 }
.legend .key-mat::before { width: 2px; border-radius: 0; background: white }
.key-table::before { border: 2px solid var(--water) }
.key-vehicle::before { background: #f4701f }
.legend .key-team::before { border-radius: 3px; background: var(--aid) }

@media (max-width: 68rem), (max-height: 36rem) {
  .map { flex: none; aspect-ratio: 1000 / 560 }
}

@media (max-width: 40rem) {
  .map { aspect-ratio: 1000 / 780 }
  .aid-team rect, .aid-team text { scale: 2 }
  .legend { display: grid; grid-template-columns: auto auto; gap: 0 0.6rem; font-size: 0.7rem }
}
