.in-spring { --leaves: #8fb56a; --grass: #6f9a5f }
.in-summer { --leaves: #4f8a4c; --grass: #659150 }
.in-autumn { --leaves: #cf8538; --grass: #8a8b4f }
.in-winter { --leaves: transparent; --grass: #7b8d84 }

stop, path, rect { transition: stop-color 0.8s, fill 0.8s }

.zenith { stop-color: var(--zenith) }
.horizon { stop-color: var(--horizon) }
.clouds { fill: var(--cloud); animation: drift 24s ease-in-out infinite alternate }
.rainbow { fill: none; stroke-width: 11; opacity: 0.5 }
.far-hills { fill: color-mix(in srgb, var(--grass) 30%, var(--zenith)) }
.near-hills, .turf { fill: color-mix(in srgb, var(--grass), #0e1a26 var(--dusk)) }
.leaves { fill: color-mix(in srgb, var(--leaves), #0e1a26 var(--dusk)) }
.in-winter .leaves { display: none }
.trunk { fill: none; stroke: #3f3128; stroke-width: 8; stroke-linecap: round }
.earth { fill: #372c26 }
.streaks { stroke: #e6f2fa; stroke-width: 1.5; stroke-linecap: round; opacity: 0.75 }
.rain { animation: rainfall 0.45s linear infinite }

@keyframes rainfall { to { transform: translateY(140px) } }
@keyframes drift { to { transform: translateX(50px) } }
