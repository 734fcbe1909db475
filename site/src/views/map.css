svg { display: block; width: 100%; height: 100%; user-select: none }
path { fill: none; stroke-linejoin: round }

.curb { stroke: #4a5a70; stroke-width: 22 }
.curb.offered { stroke: var(--caution) }
.curb.open { stroke: #2c8a63 }
.traffic { stroke: var(--clear); stroke-width: 1.5; stroke-dasharray: 6 7 }
.road { stroke: #0a0f16; stroke-width: 19 }

.dots, .pen { stroke: var(--wave); stroke-width: 2.6; stroke-linecap: round }
.pen { stroke-dasharray: 0 5 }

.closing-vehicle circle { fill: #f4701f }
.closing-vehicle .glow { opacity: 0.25 }
.closing-vehicle path { stroke: white; stroke-width: 3.5 }
.closing-vehicle text { fill: var(--heat); font-size: 12px; text-anchor: middle }

.followed circle { fill: white; stroke: #0a0f16; stroke-width: 3 }
.followed text { fill: white; stroke: #0a0f16; stroke-width: 4; paint-order: stroke; font-size: 14px; font-weight: 700; text-anchor: middle }
