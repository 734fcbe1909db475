text { stroke: var(--ground); stroke-width: 4; stroke-linejoin: round; paint-order: stroke; text-anchor: middle; dominant-baseline: central }
.name { fill: #e8eef6; font-size: 13px; font-weight: 600 }
.words { fill: var(--tone); font-size: 13px }

.depot { fill: #0a0f16; stroke: #4a5a70; stroke-width: 1.5 }

.dial { fill: #0a0f16; stroke: color-mix(in srgb, var(--tone) 25%, #0a0f16); stroke-width: 4 }
.ring { fill: none; stroke: var(--tone); stroke-width: 4 }
.drop { fill: var(--tone) }
.alarm { fill: var(--tone); opacity: 0.3; scale: 1.7 }

.van { fill: var(--water); stroke: #0a0f16 }
.van.empty { fill: #76869c }

@media (prefers-reduced-motion: no-preference) {
  .alarm { animation: ripple 1.2s ease-out infinite }
}

@keyframes ripple {
  from { opacity: 0.7; scale: 1 }
  to { opacity: 0; scale: 2.6 }
}
