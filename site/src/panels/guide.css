.welcome { background: color-mix(in srgb, var(--water) 12%, transparent) }
.topics { display: grid; grid-template-columns: repeat(auto-fit, minmax(17rem, 1fr)); gap: 1rem 2rem }
.topics :is(h3, p) { margin: 0 0 0.2rem }
