.halo, .edge, .wood, .rot { fill: none; stroke-linecap: round }
.halo { stroke: var(--highlight, transparent); stroke-width: 23; pointer-events: none }
/* This takes the presses that are near a timber. A rafter's hangs below it, clear of its slates. */
.reach { stroke: transparent; stroke-width: 23 }
.rafter .reach { translate: 0 5px }
.edge { stroke: #24170e; stroke-width: 15 }
.wood { stroke: #c8985c; stroke-width: 12; transition: stroke 0.8s }
.damp .wood { stroke: #87643f }
.sagging .wood { stroke: #6b5a3e }
.rot { stroke: #56672b; stroke-width: 11; opacity: 0.85 }
.fungus { fill: #f0a04b; stroke: #7c3f16 }
.peg { fill: #24170e }

.outline { fill: var(--highlight, transparent); opacity: 0.85 }
.tiles { fill: var(--worn-slates); stroke: #1f282e; stroke-width: 1.5; stroke-linejoin: round }
.is-tight .tiles { fill: var(--tight-slates) }
:is(.is-cracked, .is-broken, .is-gone) .tiles { fill: var(--holed-slates) }
.patch { fill: var(--tar); stroke: #000 }
.nails { stroke: #cfd3d6; stroke-width: 2.5; stroke-linecap: round; stroke-dasharray: 0 11.5 }
.chalk { stroke: #fff; stroke-width: 3; stroke-linecap: round }
