.slate-key, ul { display: flex; flex-wrap: wrap; align-items: center; gap: 0.2rem 0.75rem }
.slate-key { padding: 0.5rem 0.2rem 0; font-size: 0.85rem }
ul { flex: 1 }
ul, li { margin: 0; padding: 0; list-style: none }
li::before { content: ""; display: inline-block; width: 1.2em; height: 0.8em; margin-right: 0.4em; border: 1px solid var(--muted-foreground); background: var(--swatch) }

.tight { --swatch: var(--tight-slates) }
.worn { --swatch: var(--worn-slates) }
.holed { --swatch: var(--holed-slates) }
.tarred { --swatch: var(--tar) }
