.zenith { stop-color: var(--zenith) }
.horizon { stop-color: var(--horizon) }
.star { fill: #fff3c9; opacity: var(--starlight, 0) }
.halo { fill: #fff8dc; opacity: 0.22 }
.cloud { fill: white; opacity: calc(0.7 - 0.55 * var(--starlight, 0)) }
.far-hill { fill: color-mix(in srgb, var(--hill) 45%, var(--horizon)) }
.near-hill { fill: var(--hill) }
.tabletop { fill: #6e472a }
