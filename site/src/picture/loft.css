.outline { fill: transparent; stroke: var(--highlight, transparent); stroke-width: 3 }
.bucket { fill: #737e87 }
.contents { fill: var(--water); transition: d 0.4s }
.rim, .handle { fill: none; stroke: #d5dde2; stroke-width: 2.5; stroke-linejoin: round }
.handle { stroke-width: 1.5 }
.full { stroke: #ff8a6b }
.chalk { fill: #33282acc; stroke: #a59a8e; stroke-width: 1.5 }
.price { fill: #d9cfbf; font-size: 14px; text-anchor: middle }

.porter { pointer-events: none; transition: translate 0.45s ease-in-out }
.working { animation: trot 0.2s ease-in-out infinite alternate }
.coat { fill: #c8493a }
.legs, .arm { fill: none; stroke: #9b9488; stroke-width: 5; stroke-linecap: round }
.arm { stroke: #f1e8d6; stroke-width: 4 }

@keyframes trot { to { transform: translateY(-2px) rotate(3deg) } }
