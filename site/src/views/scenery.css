path { fill: none; stroke-linejoin: round }
text { text-anchor: middle; dominant-baseline: central }

.blocks { fill: #17212e }
.park { fill: #14302b }
.sea { fill: #0c2740 }
.river { stroke: #0c2740; stroke-width: 26 }
.van-road { stroke: #2b394b; stroke-width: 3 }
.mat { stroke: #e8eef6; stroke-width: 2.5; stroke-linecap: round }

.sea-name { fill: #4d7ba3; font-size: 14px; font-style: italic }
.street-name { fill: #93a3b8; font-size: 12px; letter-spacing: 0.04em }
.mat-name { fill: #e8eef6; font-size: 11px; font-weight: 600 }
.line-name { fill: #e8eef6; font-size: 13px; font-weight: 700 }
