.trickle {
  fill: none;
  stroke: var(--water);
  stroke-linecap: round;
  stroke-linejoin: round;
  pointer-events: none;
}

.glint { stroke: #e4f6ff; stroke-dasharray: 3 17 }
.drip { stroke-width: 6; stroke-dasharray: 2 18 }
.running .glint { animation: flow 0.7s linear infinite }
.running .drip { animation: flow 0.3s linear infinite }

@keyframes flow { to { stroke-dashoffset: -20 } }
