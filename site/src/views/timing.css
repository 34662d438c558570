header { display: flex; flex-wrap: wrap; align-items: baseline; gap: 0 0.8rem; margin-bottom: 0.4rem }
h2 { margin: 0; font-size: 1.15rem }
.lanes { display: grid; grid-template-columns: 5rem 1fr; align-items: center; gap: 2px 0 }
small.chosen { font-weight: 700 }

/* A press makes a lane's name bold, which mustn't wrap it and move the lanes. */
.lanes > small { white-space: nowrap }

.scale { display: flex; grid-column: 2; justify-content: space-between }

.lane-grip { position: relative }
.lane { display: block; width: 100%; height: 1.9rem; border-radius: 4px; background: color-mix(in srgb, var(--rule) 25%, transparent); cursor: pointer }
.lane.chosen { background: color-mix(in srgb, var(--joint) 20%, transparent) }
path { vector-effect: non-scaling-stroke }
.wood { fill: light-dark(var(--wood), #7d5c36) }
.motion { fill: none; stroke: var(--joint); stroke-width: 2 }
.mark { stroke: var(--tone); stroke-width: 10; stroke-linecap: round }
.now { stroke: currentColor; stroke-width: 1.5 }

/* A finger drags a lobe sideways, and can still scroll the page up and down. */
.moving { touch-action: pan-y pinch-zoom; user-select: none }
.moving .lane { cursor: grab }
.lobe-span { position: absolute; inset-block: 0; background: color-mix(in srgb, var(--joint) 25%, transparent); box-shadow: 0 0 0 1px var(--foreground); pointer-events: none }

/* The handles flank their lobe, and stand above the wood, so that both it and its neighbors can be pressed. */
.lobe-handle { position: absolute; top: -1px; width: 0.75rem; height: 65%; background: var(--foreground); cursor: ew-resize; pointer-events: auto }
.at-start { right: 100%; border-radius: 1rem 0 0 1rem }
.at-end { left: 100%; border-radius: 0 1rem 1rem 0 }

@media (width < 46rem) {
  .lanes { column-gap: 0.5rem }
  .moving .lane { height: 2.6rem }
  .lobe-handle { width: 1rem }
}
