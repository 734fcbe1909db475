svg { display: block; width: 100%; height: 100%; user-select: none }
path { fill: none; stroke-linejoin: round }

.curb { stroke: #4a5a70; stroke-width: 22 }
.road { stroke: #0a0f16; stroke-width: 19 }

.dots, .pen { stroke: var(--wave); stroke-width: 2.6; stroke-linecap: round }
.pen { stroke-dasharray: 0 5 }
