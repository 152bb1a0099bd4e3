.floors { fill: none; stroke: #46301f; stroke-width: 8; pointer-events: none }
.partitions { stroke-width: 5 }
.iron { stroke: #666c74; stroke-width: 3 }
.pipe { fill: none; stroke: #39424a; stroke-width: 5; stroke-linecap: round }
.drain { stroke: #1d1a1a; stroke-width: 12 }
.oak { fill: #6f4a2c; stroke: #46301f; stroke-width: 2 }
.bottles { stroke: #2f5f48; stroke-width: 7; stroke-linecap: round }
.signboard { fill: #21403c; stroke: #e3b552; stroke-width: 2 }
.sign { fill: #f3d388; font: italic 17px var(--font-heading); text-anchor: middle }
.cat { fill: #221c1c }

.fire {
  transform-box: fill-box;
  transform-origin: bottom;
  animation: flicker 0.5s ease-in-out infinite alternate;
}

.smoke circle { fill: #e9e6e0; opacity: 0; animation: rise 6s linear infinite }
.smoke circle:nth-child(2) { animation-delay: -2s }
.smoke circle:nth-child(3) { animation-delay: -4s }

@keyframes flicker { to { transform: scale(0.94, 0.84) skewX(4deg) } }
@keyframes rise { from { opacity: 0.5 } to { transform: translate(24px, -80px) } }

.plot { fill: #ffffff1f; stroke: var(--highlight, #fffc); stroke-width: 2; stroke-dasharray: 7 6 }
.plan { fill: white; font-size: 15px; font-weight: 600; text-anchor: middle }
.poles { fill: none; stroke: #d9b273; stroke-width: 5; stroke-linecap: round; stroke-linejoin: round }
