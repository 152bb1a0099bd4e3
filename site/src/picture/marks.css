.marks { pointer-events: none; font-weight: 700; text-anchor: middle }
.mark rect { stroke: #24170e; stroke-width: 2 }
.mark text { fill: #24170e; font-size: 20px }
.of-slater rect { fill: var(--slater); rx: 14px }
.of-carpenter rect { fill: var(--carpenter); rx: 4px }
.wear { fill: white; stroke: #1f282e; stroke-width: 4; stroke-linejoin: round; paint-order: stroke; font-size: 17px }

/* The wear can then be read on a phone without zooming in. */
@media (max-width: 40rem) {
  .wear { font-size: 25px }
}
