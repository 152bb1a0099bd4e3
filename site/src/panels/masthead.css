header { display: flex; flex-wrap: wrap; align-items: center; gap: 0.4rem 2.5rem; padding: 0.7rem 0 }
h1 { margin: 0; font-size: 1.8rem; font-style: italic }
.figures { display: flex; gap: 2rem; margin: 0 }
dt { color: var(--muted-foreground); font-size: 0.75rem }
dd { margin: 0; font: 700 1.25rem/1.2 var(--font-heading) }
dd small { font-weight: 400 }
nav { --gap: 0.2rem; margin-left: auto }
