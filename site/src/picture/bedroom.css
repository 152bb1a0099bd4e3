.paper-0 { --paper: #e9b7a0; --cloth: #a8503c }
.paper-1 { --paper: #b9d3ae; --cloth: #47744f }
.paper-2 { --paper: #f1d58d; --cloth: #b07a24 }
.paper-3 { --paper: #d3bbd6; --cloth: #72507f }
.paper-4 { --paper: #f3c79b; --cloth: #37706e }
.suite { --paper: #f6cd6e; --cloth: #9b2436 }

.wall { fill: color-mix(in srgb, var(--paper) 45%, #cdbfa6) }
:is(.furnished, .suite) .wall { fill: var(--paper) }
.wainscot { fill: #5c3c1f; opacity: 0.18 }
.window { fill: var(--window); stroke: #6f4a2c; stroke-width: 2; transition: fill 0.8s }
.crack { fill: none; stroke: #5c4a36; opacity: 0.5 }
.wood { fill: #7b5130; stroke: #54371f }
.cloth { fill: var(--cloth) }
.linen { fill: #fbf6ea }
.painting { fill: #6d9a8a; stroke: #b98a2c; stroke-width: 3 }
.unlit { fill: #1a2030; opacity: 0.55 }
.outline { fill: none; stroke: var(--highlight, transparent); stroke-width: 4 }

.lintel { fill: #46301f }
text { fill: #fbf0d8; font-size: 14px }
.name { font-family: var(--font-heading); font-size: 15px }
.rent { fill: #f3d388; text-anchor: end }
.notice rect { fill: #2c2623; stroke: #fbf0d8 }
.at-risk .notice rect { fill: #14669e }
.notice.refund rect { fill: #ab2f24 }
.notice text { fill: white; font-size: 13px; font-weight: 600; text-anchor: middle }

.looks-0 { --skin: #f0c4a0; --shirt: #fff }
.looks-1 { --skin: #b87c52; --shirt: #dbe8f5 }
.looks-2 { --skin: #e5ad85; --shirt: #f8dcdc }
.looks-3 { --skin: #96613f; --shirt: #fff4cf }
.face { fill: var(--skin) }
.nightshirt { fill: var(--shirt); stroke: #0004 }
.features, .snore { fill: none; stroke: #33231a; stroke-width: 1.4; stroke-linecap: round }
.head { transform-origin: 30px 55px; transition: transform 0.4s }
.asleep { transform: translate(-2px, 9px) rotate(-50deg) }
.snore { animation: snore 2s ease-out infinite }
.umbrella { fill: #24262e; stroke: #24262e; stroke-width: 1.5 }

.stain { fill: #3d6f8f; opacity: 0.4 }
.puddle { fill: var(--water); opacity: 0.7; transition: y 0.5s, height 0.5s }
.drops {
  stroke: #1d8fe0;
  stroke-width: 3.5;
  stroke-linecap: round;
  stroke-dasharray: 2 18;
  animation: drop 0.4s linear infinite;
}

@keyframes snore { to { transform: translate(10px, -16px); opacity: 0 } }
@keyframes drop { to { stroke-dashoffset: -20 } }
