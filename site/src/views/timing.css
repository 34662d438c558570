header { display: flex; flex-wrap: wrap; align-items: baseline; gap: 0 0.8rem; margin-bottom: 0.4rem }
h2 { margin: 0; font-size: 1.15rem }
.lanes { display: grid; grid-template-columns: 5rem 1fr; align-items: center; gap: 2px 0 }
small.chosen { font-weight: 700 }
.scale { display: flex; grid-column: 2; justify-content: space-between }

.lane { width: 100%; height: 1.9rem; border-radius: 4px; background: color-mix(in srgb, var(--rule) 25%, transparent); cursor: pointer }
.lane.chosen { background: color-mix(in srgb, var(--joint) 20%, transparent) }
path { vector-effect: non-scaling-stroke }
.wood { fill: light-dark(var(--wood), #7d5c36) }
.motion { fill: none; stroke: var(--joint); stroke-width: 2 }
.mark { stroke: var(--tone); stroke-width: 10; stroke-linecap: round }
.now { stroke: currentColor; stroke-width: 1.5 }
