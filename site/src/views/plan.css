.plan { width: 100%; height: 100%; }
.thumbnail { width: 5.5rem; height: 4.5rem; }

.wires { fill: none; stroke: #9a8fae; stroke-width: 0.7; }
.wires circle { fill: #9a8fae; }

.plume { stroke: rgb(24 10 36 / 0.55); stroke-width: 0.35; stroke-linejoin: round; }
.plume line { opacity: 0.5; }
.eye { fill: #14237a; stroke: #d9a441; stroke-width: 1.2; }
.tip { fill: white; }

.gap { fill: none; stroke: var(--bald); stroke-width: 0.7; pointer-events: none; }

.dimensions path { fill: none; stroke: var(--muted-foreground); stroke-width: 0.4; }
.dimensions text { fill: var(--foreground); font-size: 7px; text-anchor: middle; }

.plume[role="button"] { outline: none; cursor: crosshair; }
.plume[role="button"]:hover > path { stroke: white; stroke-width: 1; }

.focus { fill: none; stroke: white; stroke-width: 1; stroke-linejoin: round; pointer-events: none; }
.focus .halo { stroke: black; stroke-width: 3; }
.plan:not(:has(:focus-visible)) .focus { display: none; }
