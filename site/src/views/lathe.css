.lathe { display: block; width: 100%; max-width: 32rem; margin-inline: auto; background: #26433f; border-radius: 10px; cursor: crosshair; touch-action: none; user-select: none }
text { text-anchor: middle; dominant-baseline: central }
.outline, .plate, .hub, .roller { stroke: var(--ink); stroke-width: 0.6; stroke-linejoin: round }

.reach { fill: #fff1; stroke: #fff5; stroke-width: 0.5 }
.guide { fill: none; stroke: #fff2; stroke-width: 0.4 }
.degrees { fill: #b5d0c8; font-size: 5.6px }
.invitation { fill: #ffe9b8; font: italic 7.5px var(--font-heading); letter-spacing: 0.4px; dominant-baseline: auto }

.thickness { fill: #0006 }
.outline { fill: var(--wood) }
.rings { fill: none; stroke: var(--wood-edge); stroke-width: 0.7; opacity: 0.25 }
.rest { fill: none; stroke: #8d6536; stroke-width: 0.5; stroke-dasharray: 2 1.5 }
.plate { fill: var(--brass) }
.engraving { fill: var(--ink); font-size: 5px; font-weight: 700 }
.hub { fill: var(--joint) }
.axle { fill: var(--ink) }
.steep, .steep-halo { fill: none; stroke-linecap: round; pointer-events: none }
.steep { stroke: #f01818; stroke-width: 3 }
.steep-halo { stroke: #fff; stroke-width: 4.6 }

.moving { cursor: grab }
.moving .flag, .moving .follower { pointer-events: none }
.lobe-sector { fill: none; stroke: #fff; opacity: 0.2 }
.lobe-edge { fill: none; stroke: #fff; stroke-width: 1.4; stroke-linejoin: round }
.stem { stroke: #fff; stroke-width: 0.7 }
.lobe-handle { cursor: move }
.pad { fill: transparent }
.knob { fill: #fff; stroke: var(--ink); stroke-width: 0.6; stroke-linecap: round }

.track { fill: none; stroke: var(--joint); stroke-width: 0.7; stroke-dasharray: 0.1 1.8; stroke-linecap: round }
.roller { fill: #fdf5e3 }
.chisel { fill: #ffe9b8; stroke: var(--ink); stroke-width: 0.6; stroke-linejoin: round }
.lathe:not(:focus) .chisel { display: none }

.flag { fill: var(--tone); stroke: var(--ink); stroke-width: 0.6 }
.flag line { stroke: var(--wood); stroke-width: 1.4 }
.flag text { fill: #1c130c; stroke: none; font-size: 6.4px; font-weight: 700 }
.on-show line { stroke: #fff; stroke-width: 2.4 }
.on-show path { stroke-width: 1.2 }
.on-show .head-disc { fill: #1c130c; stroke: #fff; stroke-width: 0.8 }
.on-show text { fill: #fff; font-size: 7.6px }
.flag.long text { font-size: 5.2px; letter-spacing: -0.2px }
.glow { stroke: none; opacity: 0.5 }
