.spotlight { pointer-events: none; stroke-linecap: round; stroke-linejoin: round }
.thread-shadow { fill: none; stroke: white; stroke-width: 5; opacity: 0.55 }
.thread { fill: none; stroke: var(--tone); stroke-width: 2.5; stroke-dasharray: 6 6 }
.ray { stroke: var(--tone); stroke-width: 3.5 }
.culprit, .heart { fill: var(--tone); stroke: white; stroke-width: 2 }
text { fill: var(--tone); stroke: var(--ink); stroke-width: 5; paint-order: stroke; font: italic 700 38px var(--font-heading); text-anchor: middle }
