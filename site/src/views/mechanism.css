.board, .dowel, .brass, .hub, .rod, .roller, .handle, .cam-face, .cam-edge { stroke: var(--ink); stroke-width: 1.4; stroke-linejoin: round }

.shadow { fill: #0005 }
.inside { fill: #3f2a1c }
.planks { stroke: #0003; stroke-width: 2 }
.board { fill: #c98f4f }
.grain { fill: none; stroke: #9a6430; opacity: 0.6 }
.dowel { fill: #b98a55 }
.brass { fill: var(--brass) }
.stamp { fill: var(--ink); font-size: 11px; font-weight: 700; letter-spacing: 1.5px; text-anchor: middle; text-transform: uppercase }

.cam-face { fill: var(--wood) }
.cam-edge { fill: var(--wood-edge) }
.hub, .rod { fill: var(--joint) }
.roller { fill: #fdf5e3; stroke-width: 1 }
.lever { fill: none; stroke: #8b6a2b; stroke-width: 3.5; stroke-linejoin: round }

.crank-edge { stroke: var(--ink); stroke-width: 14; stroke-linecap: round }
.crank { stroke: var(--brass); stroke-width: 11; stroke-linecap: round }
.handle { fill: #c8454f }
.way-round { fill: none; stroke: #fdf5e3; stroke-width: 2; stroke-linecap: round; opacity: 0.8 }

.drive { cursor: pointer }
.drive:hover .cam-face { fill: #f5d49c }
.chosen .cam-face { stroke: var(--joint); stroke-width: 5 }
