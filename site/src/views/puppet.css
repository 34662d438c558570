.puppet { stroke: var(--ink); stroke-width: 1.6; stroke-linejoin: round; stroke-linecap: round }
.on-left { --cloth: #3d6f9e; --sleeve: #5488b8; --hair: #5b3a24 }
.on-right { --cloth: #c8454f; --sleeve: #e0696d; --hair: #b85f26 }

.skin { fill: #f3d3a4 }
.neck { fill: #e2b982 }
.hair { fill: var(--aged-hair, var(--hair)) }
.cloth { fill: var(--cloth) }
.trousers { fill: #7b6a55 }
.linen { fill: #fdf5e3 }
.dark { fill: var(--ink) }
.straw { fill: #efc75e }
.ribbon { fill: #b8323f }
.lips { fill: #d9364b }
.petals { fill: #f7c1c4 }
.leaf { fill: #5f9c7c }
.lashes { fill: none; stroke-width: 2 }
.stitch { fill: none; stroke: #fdf5e3; stroke-dasharray: 1 6; stroke-width: 2.2; opacity: 0.75 }
.sleeve-edge { fill: none; stroke-width: 19 }
.sleeve { fill: none; stroke: var(--sleeve); stroke-width: 16 }
.pin { fill: var(--joint) }

.cheek { fill: #ea6f6a; stroke: none; opacity: 0.4; transition: opacity 0.4s }
.is-smitten .cheek { opacity: 0.95 }

.felt { fill: #efc75e }
.hat-pillbox .felt { fill: #5f9c7c }
.hat-topper .felt { fill: #4a4250 }
.hat-cartwheel .felt { fill: #f1b7b0 }
